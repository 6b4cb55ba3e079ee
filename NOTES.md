# Notes

## Open questions
- **What if the segment limit is below the current layout's count, and nothing within it is as
  cheap?** The spec asks for both the limit and "never costs more". The service keeps both, and
  proposes nothing (409). So an operator can't trade cost for fewer segments, except by raising the
  charge per fetch.
- **Which requests are "the recorded requests", when edges go on reporting?** All that are recorded
  at the moment of asking. A proposal is costed again whenever it's shown or published, and is
  refused (409) while it costs more than the current layout.
- **May a file be replaced or deleted?** The spec doesn't say, and either would break the promise
  about older segments. So neither is offered, and a new version takes a new name.
- **Should a segment have a largest size?** The spec gives none, so a long stretch that nobody has
  read becomes one long segment.
- **Who removes stored bytes that no row refers to?** A crash or a disk error at the end of an upload
  can leave them, outside any quota. A start can't tell those from a file whose row is in a store that
  hasn't been restored yet. So it keeps both, and logs their paths for whoever runs it to remove.
- **Should the server refuse to start with files but no store?** Today it does so only with
  `DATA_THERE=1`. Otherwise it starts empty, and a name can be given other bytes under addresses that
  edges have cached. Always refusing would make someone clear DATA/contents to start afresh.
- **Should bytes be checked as they're served?** A stored copy that's damaged but has the right size
  is served, and edges keep it. Catching that takes a stored hash for each block, and hashing each read.
- **How often does an edge report?** Each has 100,000 idempotency keys a day, about one report a second
  for all files together, and then gets 429 for a report with a key. Each further key would take about
  400 bytes of memory for a day. A report that covered many files would need fewer.
- **How many files have long records at once?** Only memory limits that. A full record takes 4 to
  25 MB, by the length of its names. Once memory is full, reports get 507, and so may other writes,
  until an operator clears some records. The alternative is to keep records on disk, or to age them out.
- **Should an upload's `Content-Encoding` be undone?** The body is stored as it's sent and the header
  is dropped, so a gzipped body becomes a gzipped file. It could be unpacked or refused instead.

## Rules that must always hold
1. The segments of any layout, joined in order, are exactly the file that I uploaded.
2. A layout that's proposed to me, or that I publish, never costs more than the current one on the
   recorded requests.
3. An older layout's segments keep the same bytes until the retirement that was announced, and that
   time never moves.
4. A proposal is the cheapest layout within my segment limit, and is cut only at observed endpoints.
5. An upload, a report or a publication that was acknowledged survives a crash, and a report that's
   retried under its idempotency key within a day counts once. A start never removes an acknowledged
   upload's bytes, even if the store is missing or older.
6. Only I upload under my name, and no other publisher sees my files. Only edges report requests,
   and only operators change layouts.

## Other rules
- Of several cheapest layouts, the one with the fewest segments is proposed.
- A file with no recorded requests gets no proposal (409 `no_requests`). Nor does one whose record is
  cleared while the proposal is being worked out (409 `record_cleared`).
- A file has one proposal at a time. A new one replaces it, and publishing it or clearing the record
  removes it. Publishing any other id gets 409 `no_such_proposal`.
- A proposal that saves nothing may be published, unless it is the current layout (409 `unchanged`).
- Publishing keeps the recorded requests. Only reports add to them, and fetches from this server don't.
- A clear takes effect at once, even if memory is full. The memory is freed in the seconds after it.
- A segment's address is its place in the file, so one that layouts share lasts as long as any of
  them. After that it gets 404.
- Segments are sent as private and immutable, so an edge has to be told to keep them.
- A file whose stored copy is missing gets 503 for its bytes, and one of the wrong size 500, until its
  publisher uploads it again.
- An empty file has a layout with no segments.
- Another publisher's file gets 404, as if it weren't there.
- The server won't start if a name or a token is listed for two roles.
- A repeat under an idempotency key gets its first reply, so a proposal in it has the costs of that
  time.
