// Asks Linux, through /proc, whether a tool is waiting for its keyboard. Text alone can't tell: a
// line of a log may look like a question, and keys that are typed too early answer the next one.
import file_details
import io
import system
import unix

// What one thread is doing.
type Activity =
  | reading  // it's blocked in a read of the terminal
  | parked   // it's waiting for another thread or process
  | working  // it's running, or will go on by itself
  | unclear  // it's in poll or the like, or the system won't say

// Whether the tool as a whole is listening.
pub type Attention =
  | waiting  // one thread is reading the terminal, and no other has anything to do
  | divided  // one is reading it, and others may be about to print
  | crowded  // several are reading it, so there's no telling which would get an answer
  | maybe    // none is seen to read it, but one may be polling it
  | busy

// Which threads may be polling the terminal.
pub type Pollers =
  | among(List<Sleeper>)
  | hidden  // part of the tool can't be seen

pub data Survey {
  attention: Attention,
  is_at_rest: Bool,      // nothing will happen until something is typed
  listeners: List<Int>,  // the processes that might get it
  pollers: Pollers = :among([]),
}

// A thread that's asleep, and how many times it has gone to sleep.
pub data Sleeper { process: Int, thread: Text, sleeps: Int }

type Thread {
  process: Int,
  activity: Activity,
  poller: Sleeper? = none,    // itself, if it's asleep and its activity is unclear
  started: List<Found> = [],  // the processes that it has started
  is_hidden: Bool = false,    // it can't be seen, or else what it left running can't
}

// `parent` is the folder of the thread that started the process.
type Found { process: Int, parent: Path? = none }

// The numbers of system calls, by processor.
// - `reads`: read and readv.
// - `waits`: wait4, waitid and rt_sigsuspend.
// - `sleeps`: nanosleep and clock_nanosleep.
table Machine | reads: [Int] | waits: [Int]   | sleeps: [Int] | futex: Int {
  x86_64      | [0, 19]      | [61, 247, 130] | [35, 230]     | 202
  aarch64     | [63, 65]     | [260, 95, 133] | [101, 115]    | 98
}

// Looks at a process and all its descendants.
pub fn survey(root: Int) -> Survey { sum_up(threads_below(root)) }

fn threads_below(root: Int) -> List<Thread> {
  var threads = List<Thread>(), pending: List<Found> = [Found { process: root }], seen = Set<Int>()
  while pending.pop() is some(found) {
    if not seen.add(found.process) { continue }
    for thread in threads_of(found, is_root: found.process == root) {
      pending.extend(thread.started)
      threads.push(thread)
    }
  }

  threads
}

fn threads_of(found: Found, is_root: Bool) -> List<Thread> {
  process = found.process
  ids = io.list_names("/proc/{process}/task") catch _ {
    // It has just ended, or /proc hides it from this user.
    return [Thread { process, activity: :unclear, is_hidden: is_root or found.is_still_a_child() }]
  }

  ids.map(id => {
    thread = look_at(process, id, is_root)
    if is_root { with_orphans(thread, id) } else { thread }
  })
}

fn look_at(process: Int, id: Str, is_root: Bool) -> Thread {
  folder = thread_folder(process, id)
  var started = List<Found>()
  activity = {
    started = children(folder).map(child => Found { process: child, parent: folder })
    activity_of(folder, is_root)
  } catch _ {
    :unclear
  }

  poller = if activity == :unclear { sleeper(process, id) } else { none }
  Thread { process, activity, poller, started }
}

// Once the tool's first process has ended, what it left running is no longer among its children.
fn with_orphans(take root: Thread, id: Str) -> Thread {
  if root.activity != :unclear or state_of(thread_folder(root.process, id)) != 'Z' { return root }
  orphans = session_members(root.process).map(process => Found { process })
  Thread { ..root, started: root.started + orphans, is_hidden: orphans.is_empty() }
}

fn thread_folder(process: Int, thread: Str) -> Path { "/proc/{process}/task/{thread}" }

fn children(thread: Path) -> List<Int> {
  io.read_text("{thread}/children").words().filter_map(id => id.to_int())
}

fn Found.is_still_a_child(self) -> Bool {
  @parent is some(thread) and (children(thread).has(@process) catch _ { false })
}

// Returns the processes that can be seen to be alive in the session that this one began.
pub fn session_members(leader: Int) -> List<Int> {
  entries = io.list_names("/proc") catch _ { return [] }
  var members = List<Int>()
  for process in entries.filter_map(name => name.to_int()) {
    status = io.read("/proc/{process}/stat") catch _ { continue }
    fields = status.cut_last(')').1 else continue
    [state, _, _, session, ..] = fields.words().list() else continue
    if not state.starts_with("Z") and session.to_int() == leader { members.push(process) }
  }

  members
}

// Returns the number of each pseudo-terminal that this program holds the master of.
pub fn own_terminals() -> List<Int> {
  folder = trusted("/proc/self/fdinfo")
  descriptors = io.list_names(folder) catch _ { return [] }
  descriptors.filter_map(descriptor => {
    details = io.read("{folder}/{descriptor}") catch _ { return none }
    number_after("\ntty-index:", details)
  })
}

fn number_after(label: Str, text: [u8]) -> Int? {
  rest = try text.cut_bytes(label).1
  (try rest.words().first()).to_int()
}

// Returns none unless the thread is asleep.
fn sleeper(process: Int, thread: Str) -> Sleeper? {
  status = io.read("{thread_folder(process, thread)}/status") catch _ { return none }
  if not status.contains("\nState:\tS") { return none }
  Sleeper { process, thread, sleeps: try number_after("\nvoluntary_ctxt_switches:", status) }
}

// Returns the thread as it is now, if it has woken and gone back to sleep.
pub fn Sleeper.after_waking(self) -> Sleeper? {
  now = try sleeper(@process, @thread)
  if now.sleeps > @sleeps { now } else { none }
}

pub fn Sleeper.is_still_asleep(self) -> Bool { sleeper(@process, @thread) == self }

pub fn Sleeper.is_running(self) -> Bool {
  state_of(thread_folder(@process, @thread)) is some('R' | 'D')
}

// Returns the working folder of whichever process asked, if that's known.
pub fn Survey.asking_folder(self) -> Text? {
  claim if result is some(folder) {
    not @listeners.is_empty()
      and every process in @listeners { working_folder(process) returned some(folder) }
  }

  folder = try working_folder(try @listeners.first())
  for other in @listeners[1..] {
    if working_folder(other) != folder { return none }
  }

  folder
}

// Returns none if the system won't say.
pub fn working_folder(process: Int) -> Text? {
  io.real_path(trusted("/proc/{process}/cwd")) catch _ { return none }
}

// Returns the $PWD that a process was started with, which keeps the links that a shell's cd took.
pub fn starting_folder(process: Int) -> Text? {
  variables = io.read("/proc/{process}/environ") catch _ { return none }
  entry = try variables.split(0).first_where(variable => variable.starts_with("PWD=/"))
  system.decode_file_name(entry["PWD=".size..])
}

// Only the kernel makes the links in /proc, so nobody can have planted one.
fn trusted(link: Path) -> Path { link.any_links() }

fn sum_up(threads: [Thread]) -> Survey {
  // No process that might get the answer is overlooked.
  spec is_reader_seen = any thread in threads { thread.activity == :reading }
  claim every thread in threads {
    if thread.activity == :reading or (thread.activity != :parked and not is_reader_seen) {
      result.listeners.has(thread.process)
    }
  }

  // Two readers are always a crowd, and a tool is only plainly waiting if nothing else could print.
  claim (result.attention == :crowded) == (threads.count(thread => thread.activity == :reading) > 1)
  claim if result.attention == :waiting {
    is_reader_seen and every thread in threads { thread.activity is :reading | :parked }
  }

  readers = threads.filter(thread => thread.activity == :reading)
  is_at_rest =
    not readers.is_empty() and threads.all(thread => thread.activity is :reading | :parked)
  attention: Attention = if readers.size > 1 {
    :crowded
  } else if is_at_rest {
    :waiting
  } else if readers.size == 1 {
    :divided
  } else if threads.any(thread => thread.activity == :unclear) {
    :maybe
  } else {
    :busy
  }

  listeners = if readers.is_empty() {
    threads.filter(thread => thread.activity != :parked)
  } else {
    readers
  }

  Survey {
    attention,
    is_at_rest,
    listeners: listeners.map(thread => thread.process),
    pollers: pollers_of(threads),
  }
}

fn pollers_of(threads: [Thread]) -> Pollers {
  if threads.any(thread => thread.is_hidden) { return :hidden }
  :among(threads.filter_map(thread => copy thread.poller))
}

// Returns none if the thread has gone.
fn state_of(thread: Path) -> u8? {
  // The state follows the program's name, which is in parentheses and may contain anything.
  status = io.read("{thread}/stat") catch _ { return none }
  (try status.cut_last(')').1).get(1)
}

fn activity_of(thread: Path, is_root: Bool) -> Activity {
  match state_of(thread) {
    some('S') => activity_of_sleeper(thread)
    // The tool may have left something running that can't be seen.
    some('Z') => if is_root { :unclear } else { :parked }
    else => :working
  }
}

fn activity_of_sleeper(thread: Path) -> Activity {
  :ok(processor) = Process.uname(:machine) else return :unclear
  machine = Machine.from_name(processor) else return :unclear

  // This has the call's number and its arguments, or just "running" if the thread has woken up.
  line = io.read_text("{thread}/syscall")
  [number, first, _, _, fourth, ..] = line.words().list() else return :working
  call = number.to_int() else return :unclear
  if machine.waits.has(call) { return :parked }
  if machine.sleeps.has(call) { return :working }
  if call == machine.futex {
    has_timeout = fourth != "0x0"
    return if has_timeout { :working } else { :parked }
  }

  if not machine.reads.has(call) { return :unclear }
  descriptor = first.trim_prefix("0x").parse_digits(16) else return :unclear
  activity_of_reader("{thread}/fd/{descriptor}")
}

fn activity_of_reader(descriptor: Path) -> Activity {
  source = file_details.metadata(trusted(descriptor), follow: true) else return :unclear
  match (source.kind, source.major, source.minor) {
    (:char_device, 5, 0) | (:char_device, 136..=143, _) => :reading  // /dev/tty or /dev/pts/N
    (:pipe, _, _) => :parked
    else => :working
  }
}
