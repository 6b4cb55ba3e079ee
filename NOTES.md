# Notes

## Rules that must always hold
1. The segments of any layout, joined in order, are exactly the file that I uploaded.
2. A layout that's proposed to me, or that I publish or restore, never costs more than the current one
   on the recorded requests.
3. An older layout's segments keep the same bytes until the retirement that was announced, and that
   time never moves.
4. With no size limit, a proposal is the cheapest layout within my segment limit, and is cut only at
   observed endpoints. Under one, it's the cheapest that's within both limits and cut only at observed
   endpoints, multiples of the size limit, and boundaries of the layout that was current when I asked.
5. An upload, a report, a publication, a restore or a change of the ceiling that was acknowledged
   survives a crash, and a report that's retried under its idempotency key within a day counts once. A
   start never removes an acknowledged upload's bytes, even if the store is missing or older.
6. Only I upload under my name, and no other publisher sees my files. Only edges report requests,
   and only operators change layouts or use the ceiling's routes.
7. Every byte that I'm sent from a checked file is the byte that was uploaded at that place, whatever
   has happened to the stored copy.
8. Losing the store never frees a name while the files' bytes are still in DATA.
9. A refused upload, report, clear or restore changes nothing, so such an upload stores no bytes and
   leaves its name as it was.
10. No layout that I publish or restore has a segment larger than the ceiling at that moment, or than
    the size that I asked for.
11. A restored layout has exactly the segments that it had before, at the same addresses.
12. However many reports have come in, I can still clear any record, propose and publish for any file,
    and serve its segments.
13. An upload is stored only if it matches every SHA-256 that I sent in its `Content-Digest` and
    `Repr-Digest` headers.

## Other rules
- A file is never replaced or deleted. A new version takes a new name.
- If nothing within the limits is as cheap as the current layout, nothing is proposed (409
  `costs_more`), even if the current layout is over the ceiling. So an operator can trade cost for fewer
  segments only by raising the charge per fetch.
- A file that's over the ceiling stays listed while it has no recorded requests, or while every layout
  that fits costs more even at a charge of 0.
- "The recorded requests" are all that are recorded at the moment of asking. A proposal is costed again
  whenever it's shown or published, and is refused while it costs more than the current layout.
- Of several cheapest layouts, one with the fewest segments is proposed. Under a size limit, that's the
  current layout if it fits and ties on both counts.
- A `max_segment_bytes` of null is the same as leaving it out.
- A request for a proposal gets the first of these that applies: `no_requests`, `too_few_segments`,
  `record_cleared`, `over_ceiling`, `costs_more`. A refused one leaves the earlier proposal in place.
- A proposal is judged against the ceiling by its segments, and not by the size limit that it was
  planned under. Showing or publishing it gets `over_ceiling` ahead of `costs_more` and `unchanged`.
- A file with no recorded requests gets no proposal (409 `no_requests`). Nor does one whose record is
  cleared while the proposal is being worked out (409 `record_cleared`).
- A file has one proposal at a time. A new one replaces it, and publishing it or clearing the record
  removes it. Publishing any other id gets 409 `no_such_proposal`.
- A proposal that saves nothing may be published, unless it is the current layout (409 `unchanged`).
- A restore gets the first of these that applies: 404, `retired`, `unchanged`, `too_many_retiring`,
  `no_requests`, `over_ceiling`, `costs_more`. One that saves nothing is allowed.
- A restore asks for no size, so only the ceiling limits its segments, and not the `max_segment_bytes`
  of any proposal.
- Publishing keeps the recorded requests. Only reports add to them, and fetches from this server don't.
- A report gets the first of these that applies: 404, `outside_file`, `record_full`, 507 `memory`.
- Once reports have filled their share of memory, one that only adds to the counts of recorded ranges
  is still taken, unless it has an idempotency key that's new.
- A clear takes effect at once, even if memory is full. The memory is freed in the seconds after it.
- Once 70% of the memory limit is in use, a clear's idempotency key isn't remembered, since keys could
  then fill memory. A retry of such a clear clears again. One that was remembered earlier still doesn't.
- A DELETE with a bare `?`, or with chunks that hold nothing, has no query or body. Any other gets
  `takes_nothing`, even if its file doesn't exist or its body is over the usual limit.
- A segment's address is its place in the file, so one that layouts share lasts as long as any of
  them. After that it gets 404.
- Segments are sent as private and immutable, so an edge has to be told to keep them.
- A stored copy that's missing, or that the disk can't read, gets 503 for its bytes, and is logged by
  name. One of the wrong size gets 500 for a read that comes within 128 KiB of the file's end, and for
  every read if it's unchecked.
- Uploading an unchecked file again adds its hashes to the store, so it gets 507 while memory is full.
- A crash or a disk error at the end of an upload can leave bytes that no row refers to, outside any
  quota. They're kept, and each start logs their paths for whoever runs it to remove.
- A store whose journals are both missing or blank counts as no store, and that refusal exits with 1.
- A bad name gets `bad_name` only from an upload in the publisher's own space. Anyone else who's signed
  in gets 404.
- A `Content-Encoding` has to be just the one word `identity`, so an empty one or a list gets 415.
- An upload gets the first of these that applies: `unsupported_encoding`, `partial_upload`,
  `length_required`, `bad_digest`, `too_many_uploads`, `wrong_digest`, `name_taken`, `over_quota`.
- A `sha-256` entry has to be exactly `sha-256=:BASE64:`, padded. One in capitals, or with spaces or
  parameters, gets `bad_digest`, and isn't passed over as another algorithm. Each digest header needs an
  entry of its own. The older `Digest` and `Content-MD5` headers are ignored.
- An empty file has a layout with no segments.
- Another publisher's file gets 404, as if it weren't there.
- The server won't start if a name or a token is listed for two roles.
- Only a success is remembered under an idempotency key. Its repeat gets the first reply, so a proposal
  in it has the costs of that time. A repeat of a refused request is tried afresh, and may then succeed.
