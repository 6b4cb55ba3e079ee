# Reviews
The owner has settled every question below. The bug is mended, as are the first review's questions 6 and 8
and the second's three. For the rest, the program stays as it was. README.md and NOTES.md say what holds.

## 2027-01-09, at d85267e
**No bug found.** Everything below was run on the built server.

### What I tried
- About 3,400 files, each through 80 random reports, clears, proposals, publications, restores and
  changes of the ceiling, with 550 kills. Every reply agreed with a separate model that searches for the
  cheapest layout plainly, and the segments that were fetched joined into the file.
- Restores by strangers and the wrong roles, with odd numbers and bodies, 16 at once, after retirement,
  and under a key that another request had used. Retried reports and restores each counted once through
  40 kills.
- A file of 16 GiB with six shapes of record, up to 100,000 ranges or 100,000,000 requests, and with 100
  retiring layouts of 4,096 segments. A proposal took about 1 s at most, and a restore under 0.2 s. Then
  60 proposals at once, and 150 downloads of 600 MiB at once, all succeeded.
- Odd names, ranges and cursors, uploads that were cut off, and a download piped into an upload. A checked
  copy that was overwritten, cut, removed or uploaded again during a read never gave a wrong byte.
- Each of the store's files removed or cut short, DATA/contents as a link, a second server on the same
  data, full memory, and README.md's examples.

### For the owner to decide
These are documented or look deliberate, but each could hurt someone. The worst come first.

1. **Should a restore be allowed when it costs more, or when nothing is recorded?** This is NOTES.md's
   open question, and it meets the ticket's own story. On 1,000 bytes, report 0 to 100 a thousand times,
   publish 0, 100, 1,000, and report the whole file 2,000 times. Restoring layout 1 at a charge of 5 gets
   `costs_more`, because of the earlier reports. Clearing them, which can't be undone, gets `no_requests`.
   One more report then lets it through, so in the end a single request decides.
2. **Should a size limit allow more places to cut?** The proposal can miss all of the savings. Take a file
   of 8 MiB + 1 KiB whose first KiB is read 1,000 times, a ceiling of 4 MiB, `max_segments` 3 and a charge
   of 0. The current layout is proposed, which wastes 4,193,280,000 bytes, with savings of 0. Cuts at 1 KiB
   and 4 MiB + 1 KiB fit both limits and waste nothing. `max_segments` 4 also wastes nothing, but the reply
   doesn't hint at that. README.md had this as "a little cheaper".
3. **Should a refusal be remembered under its idempotency key?** The ticket and NOTES.md say that a repeat
   gets its first reply, but that's so only if the first succeeded. In item 1, the restore that got 409
   was sent again under the same key after the last report. It got 201, and changed the layout. That's
   usual for such keys, but a late retry can do what an operator was told had been refused.
4. **Should an older store free names?** Copy the store, upload `first` as ann/b, and put the copy back.
   Uploading `other` as ann/b gets 201, and `segments/0/5`, which edges were told is immutable, now has
   those bytes. A journal that's cut short after a kill can lose an upload's row in the same way. Only
   the log tells.
5. **Should unchecked files be marked?** On test/store_without_hashes, with the stored copy's first byte
   changed, the segment gets 200 with the wrong byte, to be cached for a year. `GET /files` doesn't say
   which files are unchecked, so nobody can tell which to upload again.
6. **Should a `PUT` with no `Content-Length` and no chunks be refused?** It gets 201 and stores an empty
   file, even if bytes follow the headers, and that name is then taken for good. HTTP does read that as an
   empty body, but it's more likely a slip.
7. **Should one edge be able to fill a record?** One range with a `count` of 100,000,000 is accepted.
   Other edges then get `record_full`, and layouts are judged on that range until an operator clears it.
8. **Should some memory be kept for proposals?** With `STET_MEMORY=512M`, long names and 38 full records,
   a proposal on a full record gets 500, so an operator has to clear some records without having used
   them. Clearing works. Near the limit a report may get 503, where README.md says 507.

## 2027-01-09, a second review, at 11ea8b2
**One bug found.** Everything below was run on the built server.

### Bug: with memory full, a clear can be refused, and the server can stay stuck that way
**Input**
1. Start with `STET_MEMORY=512M`. Ann uploads 100,000 files of one byte, with names of 30 characters.
   Nothing is reported for them.
2. Bob uploads 200 files of 600,000 bytes. An edge fills their records in turn, 10,000 ranges to a report
   (`5j` to `5j + 2`, for j below 100,000), until it gets 507. That took 1,113 reports.
3. An operator frees memory by sending `DELETE FILE/requests` for every file, in the order that
   `GET /files` lists them, one at a time, each under a new `Idempotency-Key`.

**The right answer** is 204 for every clear, after which reports and uploads work again. NOTES.md says "A
clear takes effect at once, even if memory is full", and README.md gives clearing as the way out of 507.

**What it did.** After 52,434 clears it began to answer 507 `memory`. All 200 of Bob's files got that, so
no record was cleared. One clear got through 90 s later, but reports and uploads still got 507. After a
kill and a restart, 110 of Bob's full records were cleared every 20 s for six minutes, with no key, and
all 2,200 tries got 507, as did each report and upload. Reads worked and `/healthz` said 200. A restart
with `STET_MEMORY=1G` got it out.

- With names of 200 characters and no keys, the refusals began after 40,911 clears. With names of 30 and
  no keys, there were none.
- **A shorter way to see it:** do step 2 alone, kill the server, and start it with `STET_MEMORY=460M`. It
  starts, and the very first clear gets 507, with or without a key. At 480M it gets 204.

### What else I tried
- An upgrade from the build at 9f92fc1, with full records, the longest names, retiring layouts, proposals
  and a report's key, and then a publication, a clear and a restore on that data. Also ten copies of DATA
  that were taken during uploads, each of which started and served its files.
- A publisher's 100,000 files and 20 more at once, and both lists paged through them, with publishers whose
  names begin one another's.
- 3,600 new, repeated and conflicting uploads whose client hung up just after the last byte. None left
  stray bytes. Also uploads and downloads that trickled or stalled, a segment that retired while it was
  read, and SIGTERM during an upload.
- `HEAD`, `If-Range` and the other conditions, odd ranges, transfer encodings and odd JSON.
- A journal that couldn't grow and then could, a limit of 256 open files, 118 records cleared together and
  then a kill, and 30,000 proposals under keys.
- Eight callers reporting, four proposing, publishing and restoring, and four fetching, all on one full
  record for a minute. No layout's number was skipped or given twice, and no call took over 1.6 s.

### For the owner to decide
These are besides the eight above.

1. **Should an upload's `Content-Digest` be checked?** `hellp`, sent with the SHA-256 of `hello`, gets 201.
   Sending `hello` then gets `name_taken`, for good. HTTP lets a server ignore that header, and the reply
   shows the true hash, but by then it's too late.
2. **Should a clear refuse a query or a body?** `DELETE FILE/requests?before=2027-01-01` gets 204 and drops
   the whole record, and so does one whose body names a single range. An operator who wants only the older
   requests gone, as for a restore, might try that. A report refuses a field that it doesn't know.
3. **Should full records leave room for downloads?** At 512M, 1,000 stalled downloads at once all begin,
   as README.md says. Once reports have filled memory, 695 of them get 503 and don't wait.
