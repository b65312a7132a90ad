# Reviews

## 2027-01-09, of c704b5d
**I found no bug.**

### What I tried
All of it was from a separate program that imports the package.
- 10,000 random histories, half with AVX-512 and half without. Each mixed 40 appends and updates with loading, added distances, and recovery of sound, cut and overwritten logs. They used odd bit patterns, and distances and restart intervals around 256, 65,536 and 2^32 - 1.
- 40 of those saves and their logs' 191 updates, against an encoder that I wrote in Python from the format's description. Every byte matched.
- Every change of one byte in a save's index, extreme ranges, computed NaNs and negative zero, and adding to 127 equal distances.
- Times on up to 100 million readings, with distances up to 4 million and restart intervals from 1 to 2^32 - 1. Recovery's memory on 500 million.
- The README's recorder, with its log behind a link, damaged, deleted while in use, and shared with a second recorder.
- slow/importer.sh and `stet release`, which both pass.

### Gaps for the owner to decide
I saw each of these, and the worst come first. "The counter" is the doubles 0 to 999, with the one distance 1 and a restart interval of 256.

1. **Should updates to the old log be lost after `add_distance`?** Save the counter's first 600 readings, add 60, and add an update to that log for each of the other 400. Every call succeeds, but recovery gives 600 readings, and is untrusted. README.md warns of this, and it's the open question in NOTES.md.
2. **Should one flipped bit in a log's whole save cost the whole log?** Take that save and an update with the rest, and flip a bit of byte 500. Recovery fails with `bad_segment(0)`, and `Reader.open` fails with `trailing_bytes`. A Reader of just the first 1,413 bytes still gives 256..600, but no call says where the save ends, and none gets at the update.
3. **Should the README's recorder keep more than one untrusted log?** Record 100 readings, flip a bit in the first update, and start again. It has no readings, and keeps the 3,249 bytes in `untrusted`. Record one more, add 32 zeros as a power cut can, and start again. Now `untrusted` has that log's 113 bytes, and the only copy of the 99 sound updates is gone.
4. **Should that recorder keep a second one out of its folder, or say that there must be only one?** Start two. The first records 1, 2 and 3, and the second records 9. All four calls succeed, and the log recovers as just 9, complete. Only the first's next call fails.
5. **Are 256 readings enough to tell idle series apart?** One stream has 100 ones and 256 zeros. Another has 100 twos, 256 zeros and 99. The first's save and the second's update from 356 recover as complete, and end in 99. The ticket allowed this, and README.md says so, but rule 9 in NOTES.md doesn't.
6. **Should rule 3 cover a byte that's lost or added?** Remove byte 500 of the counter's save, or insert one there. That's in the first segment, but `Reader.open` fails, so 768..1000 can't be read either. The owner has settled this only for a save that's cut short.
7. **Should rule 5's limit on memory cover a repeated write?** An empty save and one update of 500 million equal readings recover in 56 MB. With that update twice, they take 92 MB. With it damaged, they take 14 MB.
8. **Are the times acceptable with a very long restart interval?** README.md names both of these cases. Take 100 million readings that are predicted from 24 back, in one segment. If their save ends at a restart point and is loaded, the next 2,000 updates of one reading take 9 s to make and 9 s to recover. Otherwise they take under 1 ms to make, and the log recovers in 0.15 s. Recovering a repeated update of all the readings takes 9 s too.

I didn't reopen what the owner has settled: no limit on memory, another program's blocks, NaNs outside the `_bits` calls, and version 1's lack of checksums.

## 2027-01-09, a second look, of 106787d
**I found two bugs.** Both need unusual input.

### Bugs
1. **A save with two damaged header bytes can give other readings, with no warning.**
   - Input: with the default options, append `F64(i) / 100.0` for each i in 0..13,861, which saves in 96,010 bytes. Change byte 3 from 2 to 1, and byte 12 from 205 to 213. Call `Reader.open(bytes).read(0, 3)`.
   - Right answer: a refusal. NOTES.md says of just this damage that "it opens as version 1, but its index is then out of place, so its reads are refused". Rule 6 also rules out other readings, but for one time in four billion.
   - What it did: returned `[0, 0, 0]`, where the readings are `[0, 0.01, 0.02]`.
   - Another: with the one distance 1 and a restart interval of 1,000,000, save the doubles 0 to 73,315. Change byte 3 to 1, and then either add 8 to byte 12 or cut off the last 8 bytes. `read(0, 256)` succeeds, and begins with 4.187295698442866e-149. Loading is refused. Adding 8 in that way got a wrong first reading from 5 of that series' first 400,000 sizes. The damage is unlikely, but once it's there, that's one time in 80,000.
2. **With the longest restart interval, a log whose small updates are repeated takes over a minute to recover.**
   - Input: with the default distances and a restart interval of 2^32 - 1, append `F64(i % 24)` for each i in 0..2,592,000, a month of seconds, and save. Append a day more, 86,400 readings, with an update for each. Make a log of the save and then that day's updates twice over, as when a batch is sent again. Recover its 5.5 MB.
   - Right answer: under a second or so. With the updates just once, it takes 0.01 s, and with them twice and the default interval, 0.3 s. README.md allows repeated writes. Its list of slow cases has long updates, those after a load and a repeated one of a million readings, but not these. Nor does gap 8 above.
   - What it did: gave the right stream, in 76 s, or 100 s on a busy machine. With `i % 1440` it took 29 s. With an interval of 864,000 it took 1.8 s.

### What I tried
I looked where the first review didn't, and found nothing else wrong.
- Streams of 4.4 billion readings, and of 4.5 GB, with the default and the longest restart interval. Each was read around 2^31 and 2^32 where it reached those, saved, damaged, loaded, updated, recovered, given a distance and put in a single update.
- The version changed to 1 along with the length, on millions of saves, and whole runs of repeated updates. Those gave the bugs.
- Eight tasks that share a stream and its log, copies of a stream that go their own ways, and a stream that's extended with its own readings.
- The README's recorder on real files, stopped by 400 signals at random times, and with 125 limits on its file's size. It lost no confirmed reading.
- New seeds for the project's trials, built with `--dev` and `--min`, and under valgrind. The demo builds for ARM and Wasm, but I didn't run those.
- The README's figures for a stream's memory, on 10,000 streams. They hold.

### More gaps for the owner to decide
9. **Should the README's recorder say what to do when `record` fails?** It says so for `replace_log` and `add_distance`. Record 1, have the write of 2 fail for lack of room, make room, and record 2 again and then 3. The log recovers as 1, 2, 2, 3, so every later reading is a minute out of place.
10. **Should its `untrusted` copy be as private as the log?** Give the log the mode 0600, add 32 zeros and start again. The copy has all its readings, and the mode 0644.
