// Sets what the second pass typed beside what the owner approved.
import ./decisions { is_approved }
import ./listing
import ./reviews { Review }
import ./second_pass { Reason, Reply }

// An approved file that got no yes.
pub data Miss { name: Text, why: Text }

pub data Outcome { yes_count: Int, no_count: Int, misses: List<Miss> }

pub fn Outcome.new(review: Review, replies: [Reply]) -> Outcome {
  // An approved picture that got no yes is always reported.
  claim every path, picture in review.pictures {
    if is_approved(picture, review.rules) {
      (any reply in replies { reply.path == path and reply.reason.answer() == :yes })
        or (any miss in result.misses { miss.name == picture.name })
    }
  }

  var first_reasons = Map<Text, Reason>()
  for reply in replies {
    invariant every path, reason in first_reasons { replies.has(Reply { path, reason }) }

    if reply.path is some(path) and not first_reasons.has(path) {
      first_reasons[path] = reply.reason
    }
  }

  var misses = List<Miss>()
  for path, picture in review.pictures {
    invariant every done, seen in review.pictures {
      if not _rest.has(done) and is_approved(seen, review.rules) {
        (first_reasons.get(done) is some(reason) and reason.answer() == :yes)
          or (any miss in misses { miss.name == seen.name })
      }
    }

    reason: read Reason? = first_reasons.get(path)
    if decisions.settle(picture, review.rules).answer() == :yes and reason?.answer() != :yes {
      misses.push(Miss {
        name: picture.name,
        why: reason?.phrase() else "no question was clearly about it",
      })
    }
  }

  yes_count = replies.count(reply => reply.reason.answer() == :yes)
  Outcome { yes_count, no_count: replies.size - yes_count, misses }
}

pub fn Outcome.report(self) -> Text {
  rows: List<List<Text>> = @misses.map(miss => [miss.name, miss.why])
  listing.titled_table("Approved, but not replaced", rows)
    + "Typed {@yes_count} yes and {@no_count} no.\n"
}
