# Reviews

## 2027-01-09, at d85267e
**No bug found.** Everything below was run on the built server.

### What I tried
- About 3,400 files, each through 80 random reports, clears, proposals, publications, restores and
  changes of the ceiling, with 550 kills. Every reply agreed with a separate model that searches for the
  cheapest layout plainly, and the segments that were fetched joined into the file.
- Restores by strangers and the wrong roles, with odd numbers and bodies, 16 at once, after retirement,
  and under a key that another request had used. Retried reports and restores each counted once through
  40 kills.
- A file of 16 GiB with six shapes of record, up to 100,000 ranges or 100,000,000 requests, and with 100
  retiring layouts of 4,096 segments. A proposal took about 1 s at most, and a restore under 0.2 s. Then
  60 proposals at once, and 150 downloads of 600 MiB at once, all succeeded.
- Odd names, ranges and cursors, uploads that were cut off, and a download piped into an upload. A checked
  copy that was overwritten, cut, removed or uploaded again during a read never gave a wrong byte.
- Each of the store's files removed or cut short, DATA/contents as a link, a second server on the same
  data, full memory, and README.md's examples.

### For the owner to decide
These are documented or look deliberate, but each could hurt someone. The worst come first.

1. **Should a restore be allowed when it costs more, or when nothing is recorded?** This is NOTES.md's
   open question, and it meets the ticket's own story. On 1,000 bytes, report 0 to 100 a thousand times,
   publish 0, 100, 1,000, and report the whole file 2,000 times. Restoring layout 1 at a charge of 5 gets
   `costs_more`, because of the earlier reports. Clearing them, which can't be undone, gets `no_requests`.
   One more report then lets it through, so in the end a single request decides.
2. **Should a size limit allow more places to cut?** The proposal can miss all of the savings. Take a file
   of 8 MiB + 1 KiB whose first KiB is read 1,000 times, a ceiling of 4 MiB, `max_segments` 3 and a charge
   of 0. The current layout is proposed, which wastes 4,193,280,000 bytes, with savings of 0. Cuts at 1 KiB
   and 4 MiB + 1 KiB fit both limits and waste nothing. `max_segments` 4 also wastes nothing, but the reply
   doesn't hint at that. README.md had this as "a little cheaper".
3. **Should a refusal be remembered under its idempotency key?** The ticket and NOTES.md say that a repeat
   gets its first reply, but that's so only if the first succeeded. In item 1, the restore that got 409
   was sent again under the same key after the last report. It got 201, and changed the layout. That's
   usual for such keys, but a late retry can do what an operator was told had been refused.
4. **Should an older store free names?** Copy the store, upload `first` as ann/b, and put the copy back.
   Uploading `other` as ann/b gets 201, and `segments/0/5`, which edges were told is immutable, now has
   those bytes. A journal that's cut short after a kill can lose an upload's row in the same way. Only
   the log tells.
5. **Should unchecked files be marked?** On test/store_without_hashes, with the stored copy's first byte
   changed, the segment gets 200 with the wrong byte, to be cached for a year. `GET /files` doesn't say
   which files are unchecked, so nobody can tell which to upload again.
6. **Should a `PUT` with no `Content-Length` and no chunks be refused?** It gets 201 and stores an empty
   file, even if bytes follow the headers, and that name is then taken for good. HTTP does read that as an
   empty body, but it's more likely a slip.
7. **Should one edge be able to fill a record?** One range with a `count` of 100,000,000 is accepted.
   Other edges then get `record_full`, and layouts are judged on that range until an operator clears it.
8. **Should some memory be kept for proposals?** With `STET_MEMORY=512M`, long names and 38 full records,
   a proposal on a full record gets 500, so an operator has to clear some records without having used
   them. Clearing works. Near the limit a report may get 503, where README.md says 507.
