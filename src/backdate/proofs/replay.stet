part of main

// A ledger that has received some requests, and then one more, has received them all.
proof fn receiving(earlier: [Request], request: Request, before: Ledger, after: Ledger) {
  require has_received(before, earlier)
  claim if is_next(before, request, after) { has_received(after, earlier + [request]) }
}
