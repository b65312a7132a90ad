# Reviews

## 2027-01-09, of c704b5d
**I found no bug.**

### What I tried
All of it was from a separate program that imports the package.
- 10,000 random histories, half with AVX-512 and half without. Each mixed 40 appends and updates with loading, added distances, and recovery of sound, cut and overwritten logs. They used odd bit patterns, and distances and restart intervals around 256, 65,536 and 2^32 - 1.
- 40 of those saves and their logs' 191 updates, against an encoder that I wrote in Python from the format's description. Every byte matched.
- Every change of one byte in a save's index, extreme ranges, computed NaNs and negative zero, and adding to 127 equal distances.
- Times on up to 100 million readings, with distances up to 4 million and restart intervals from 1 to 2^32 - 1. Recovery's memory on 500 million.
- The README's recorder, with its log behind a link, damaged, deleted while in use, and shared with a second recorder.
- slow/importer.sh and `stet release`, which both pass.

### Gaps for the owner to decide
I saw each of these, and the worst come first. "The counter" is the doubles 0 to 999, with the one distance 1 and a restart interval of 256.

1. **Should updates to the old log be lost after `add_distance`?** Save the counter's first 600 readings, add 60, and add an update to that log for each of the other 400. Every call succeeds, but recovery gives 600 readings, and is untrusted. README.md warns of this, and it's the open question in NOTES.md.
2. **Should one flipped bit in a log's whole save cost the whole log?** Take that save and an update with the rest, and flip a bit of byte 500. Recovery fails with `bad_segment(0)`, and `Reader.open` fails with `trailing_bytes`. A Reader of just the first 1,413 bytes still gives 256..600, but no call says where the save ends, and none gets at the update.
3. **Should the README's recorder keep more than one untrusted log?** Record 100 readings, flip a bit in the first update, and start again. It has no readings, and keeps the 3,249 bytes in `untrusted`. Record one more, add 32 zeros as a power cut can, and start again. Now `untrusted` has that log's 113 bytes, and the only copy of the 99 sound updates is gone.
4. **Should that recorder keep a second one out of its folder, or say that there must be only one?** Start two. The first records 1, 2 and 3, and the second records 9. All four calls succeed, and the log recovers as just 9, complete. Only the first's next call fails.
5. **Are 256 readings enough to tell idle series apart?** One stream has 100 ones and 256 zeros. Another has 100 twos, 256 zeros and 99. The first's save and the second's update from 356 recover as complete, and end in 99. The ticket allowed this, and README.md says so, but rule 9 in NOTES.md doesn't.
6. **Should rule 3 cover a byte that's lost or added?** Remove byte 500 of the counter's save, or insert one there. That's in the first segment, but `Reader.open` fails, so 768..1000 can't be read either. The owner has settled this only for a save that's cut short.
7. **Should rule 5's limit on memory cover a repeated write?** An empty save and one update of 500 million equal readings recover in 56 MB. With that update twice, they take 92 MB. With it damaged, they take 14 MB.
8. **Are the times acceptable with a very long restart interval?** README.md names both of these cases. Take 100 million readings that are predicted from 24 back, in one segment. If their save ends at a restart point and is loaded, the next 2,000 updates of one reading take 9 s to make and 9 s to recover. Otherwise they take under 1 ms to make, and the log recovers in 0.15 s. Recovering a repeated update of all the readings takes 9 s too.

I didn't reopen what the owner has settled: no limit on memory, another program's blocks, NaNs outside the `_bits` calls, and version 1's lack of checksums.
