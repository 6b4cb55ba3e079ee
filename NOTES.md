# Notes

## Rules that must always hold
1. The segments of any layout, joined in order, are exactly the file that I uploaded.
2. A layout that's proposed to me, or that I publish or restore, never costs more than the current one
   on all the requests that are recorded at that moment.
3. An older layout's segments keep the same bytes until the retirement that was announced, and that
   time never moves.
4. With no size limit, a proposal is the cheapest layout within my segment limit, and is cut only at
   observed endpoints. Under one, it's the cheapest that's within both limits and cut only at observed
   endpoints, multiples of the size limit, and boundaries of the layout that was current when I asked.
5. An upload, a report, a publication, a restore or a change of the ceiling that was acknowledged
   survives a crash, and a report that's retried under its idempotency key within a day counts once.
6. Only I upload under my name, and no other publisher sees my files. Only edges report requests,
   and only operators change layouts or use the ceiling's routes.
7. Every byte that I'm sent from a checked file is the byte that was uploaded at that place, whatever
   has happened to the stored copy.
8. A start never removes an acknowledged upload's bytes, even if the store is missing or older. And
   losing the store never frees a name while those bytes are still in DATA.
9. A refused upload, report, clear or restore changes nothing, so such an upload stores no bytes and
   leaves its name as it was.
10. No layout that I publish or restore has a segment larger than the ceiling at that moment, or than
    the size that I asked for.
11. A restored layout has exactly the segments that it had before, at the same addresses.
12. However many reports have come in, I can still clear any record, propose and publish for any file,
    and serve its segments.
13. An upload is stored only if it matches every SHA-256 that I sent in its `Content-Digest` and
    `Repr-Digest` headers.

## Other rules
### Uploads and downloads
- A bad name gets `bad_name` only from an upload in the publisher's own space. Anyone else who's signed
  in gets 404.
- A `Content-Encoding` has to be just the one word `identity`, so an empty one or a list gets 415.
- A `sha-256` entry has to be exactly `sha-256=:BASE64:`, padded. One in capitals, or with spaces or
  parameters, gets `bad_digest`, and isn't passed over as another algorithm.
- Uploading an unchecked file again adds its hashes to the store, so it gets 507 while memory is full.
- An empty file has a layout with no segments.
- Another publisher's file gets 404, as if it weren't there.
- A segment's address is its place in the file, so one that layouts share lasts as long as any of
  them. After that it gets 404.
- Segments are sent as private and immutable, so an edge has to be told to keep them.
- A stored copy that's missing, or that the disk can't read, gets 503 for its bytes, and is logged by
  name. One of the wrong size gets 500 for a read that comes within 128 KiB of the file's end, and for
  every read if it's unchecked.

### Reports and clears
- Only reports add to the recorded requests, and fetches from this server don't. Publishing keeps them.
- A report gets the first of these that applies: 404, `outside_file`, `record_full`, 507 `memory`.
- Once reports have filled their share of memory, one that only adds to the counts of recorded ranges
  is still taken, unless it has an idempotency key that's new.
- A DELETE with a bare `?`, or with chunks that hold nothing, has no query or body. Any other gets
  `takes_nothing`, even if its file doesn't exist or its body is over the usual limit.

### Proposals, publications and restores
- A `max_segment_bytes` of null is the same as leaving it out.
- A request for a proposal gets the first of these that applies: `no_requests`, `too_few_segments`,
  `record_cleared`, `over_ceiling`, `costs_more`. It gets 409 `record_cleared` if the record was cleared
  while the proposal was being worked out. A refused one leaves the earlier proposal in place.
- A file has one proposal at a time. A new one replaces it, and publishing it removes it. Publishing any
  other id gets 409 `no_such_proposal`.
- A proposal is judged against the ceiling by its segments, and not by the size limit that it was
  planned under. Showing or publishing it gets `over_ceiling` ahead of `costs_more` and `unchanged`.
- A layout that saves nothing may be published or restored, unless it is the current one (409
  `unchanged`).
- A restore gets the first of these that applies: 404, `retired`, `unchanged`, `too_many_retiring`,
  `no_requests`, `over_ceiling`, `costs_more`.
- A restore asks for no size, so only the ceiling limits its segments, and not the `max_segment_bytes`
  of any proposal.
- A file that's over the ceiling stays listed while it has no recorded requests, or while every layout
  that fits costs more even at a charge of 0.

### Starting
- The server won't start if a name or a token is listed for two roles.
- A store whose journals are both missing or blank counts as no store, and that refusal exits with 1.
- A crash or a disk error at the end of an upload can leave bytes that no row refers to, outside any
  quota. They're kept, and each start logs their paths for whoever runs it to remove.
