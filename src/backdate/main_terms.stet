// What it means to have replayed a history, in the terms that claims use. The program calls none of
// these.
part of main

// The ledger has just these endorsements on file, and knows that they came in this order. Those
// that it has withdrawn are the ones that a request took back, and it has made no other decision.
spec fn has_received(book: Ledger, requests: [Request]) -> Bool {
  book.adjustments.size == requests.size
    and book.entries.size + book.withdrawn.size
      == requests.count(request => request.files() is not none)
    and (every at, request in requests {
      if request.files() is some(endorsement) {
        book.entries.any(entry => entry.endorsement == endorsement and entry.received == at)
          or (book.withdrawn.has(endorsement)
            and requests.any(other => other.takes_back() == endorsement.id))
      }
    })
    and (every request in requests {
      if request.takes_back() is some(id) {
        book.withdrawn.any(endorsement => endorsement.id == id)
      }
    })
    and every decision in book.decisions {
      requests.any(request => request.is_recorded_as(decision))
    }
}

// The requests that count as received, which leaves out an endorsement that has come before.
spec fn without_repeats(requests: [Request]) -> [Request] {
  last = requests.last() else return []
  earlier = without_repeats(requests[..requests.size - 1])
  if last is :endorse(_) and earlier.has(last) { earlier } else { earlier + [last] }
}

// The ledger would skip just the endorsements that are among the requests.
spec fn knows_repeats(book: Ledger, requests: [Request]) -> Bool {
  every endorsement: Endorsement {
    book.was_sent(endorsement) == requests.has(:endorse(endorsement))
  }
}

// `after` is what `before` has on file once it has received the request.
spec fn is_next(before: Ledger, request: Request, after: Ledger) -> Bool {
  after.adjustments.size == before.adjustments.size + 1
    and after.entries.size + after.withdrawn.size
      == before.entries.size + before.withdrawn.size + if request.files() is none { 0 } else { 1 }
    and (request.files() is not some(filed)
      or after.entries.any(
        entry => entry.endorsement == filed and entry.received == before.adjustments.size
      ))
    and (request.takes_back() is not some(id)
      or after.withdrawn.any(endorsement => endorsement.id == id))
    and before.withdrawn.is_prefix_of(after.withdrawn)
    and (every entry in before.entries {
      if request.takes_back() == entry.endorsement.id {
        after.withdrawn.has(entry.endorsement)
      } else {
        after.entries.any(
          kept => kept.endorsement == entry.endorsement and kept.received == entry.received
        )
      }
    })
    and every decision in after.decisions {
      before.decisions.has(decision) or request.is_recorded_as(decision)
    }
}
