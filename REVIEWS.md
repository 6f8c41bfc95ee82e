# Reviews

## 2027-01-09, at 246f1e9
Work is written as simulation + drawing. Settings are the defaults and one frame is drawn at a time, unless given. Runs are a minute of made-up time, by a caller that isn't committed.

### What was tried
- About 50,000 random settings with steady work that fits: held rates, camera intervals, three kinds of GPU, stages that begin late, and then one stall. Each stopped missing refreshes, and got back its rate if it had time to spare.
- 3,000 cameras with up to 0.1% of drift, and pulses given up to 100 ms early or late, at full and held rates. All locked, and none cost a refresh.
- About 10,000 repeating patterns of uneven work in which every frame fits. These found the bug below.
- README.md's four examples in a new project, the first also on one core, and the gaps that README.md and NOTES.md name.

### Bug: uneven work that fits the rate can stutter for good
It was seen with three buffers and newest-only display, which are the defaults, and with all three kinds of GPU. About one in ten of the random patterns had it there, with the rate fixed. None had it with queued display, or with 2, 4 or 5 buffers.

1. **A held take loses every other picture.** Use `period: 20ms`, `min_frame_time: 40ms` and `rate.max_interval: 2`, as README.md advises for a take. Odd frames take 10 + 10 ms, and even ones 25 + 25 ms.
   - Right: about 1,498 pictures, with a miss or two at most while the times are learned. Every frame fits by NOTES.md's rule. If *every* frame takes 25 + 25 ms, nothing is missed, and making half of them lighter shouldn't cost pictures. Queued display misses 1.
   - Got: **749 shown, 749 missed and 748 discarded**, with misses from 120 ms to the end. On real threads, with `camera_interval: 2` and sleeps for the work, 10 s gave 124 shown and 124 missed, against 247 and 1 when queued.
2. **One hitch starts it, with every setting at its default.** Frames take 15 + 10 ms, but frames 10, 30, 50 and so on take 5 + 5 ms, and frame 600 takes 15 + 25 ms.
   - Right: one miss, and then a delay of 26 ms again. That's what happens without the light frames, or with queued display.
   - Got: nothing missed for 10 s, and then **151 misses and 2,698 late frames**, up to the end. The last delay is 33.3 ms, and the rate never drops.
3. **It can halve the rate for good.** With the defaults, odd frames take 5 + 5 ms and even ones 15 + 10 ms.
   - Right: the full rate, which queued display keeps with 1 miss.
   - Got: misses at 50 ms and twice more by 150 ms, and then half rate for the rest of the minute.
4. **Steady work has it for 2.4 s after a lighter scene.** With the settings of case 1, work goes from 2 + 3 ms to 25 + 25 ms at 10 s, and stays there.
   - Right: 2 misses at the jump, as with queued display, and then none, by rule 6.
   - Got: 32 misses, from 10.04 to 12.48 s.

In case 1, even frames are meant for refreshes that they can't meet. NOTES.md's rule for aiming a frame allows that, so the rule may have to change too.

### For the owner to decide
Each of these follows NOTES.md or README.md, or could fairly be meant, but could spoil a take.
- **One stall can halve the rate for good.** Work of 2 + 15 ms fits the full rate, but has no time to spare. After one drawing of 70 ms, it stays at half rate. So does the lightest work, with two buffers and a margin of 15 ms. So does steady work of 15 + 10 ms with no stall, if the display's first call is at 110 ms.
- **A short stall or a pause slows the wall for seconds.** With work of 2 + 3 ms, one drawing of 200 ms lowers the rate for 5 s. If the simulation pauses for 5 s, as it might between takes, the full rate is back 9 s after it resumes.
- **A late display can count two misses for one due refresh.** With `period: 10ms` and `min_frame_time: 40ms`, show a frame at 80 ms, start no other, and next call `refresh(130ms)`. Only 120 ms was due, but the report has 2 missed, since the refresh that it woke for counts too. NOTES.md doesn't say so.
- **A slow start freezes a finished frame.** If the first four simulations take 2 s each, the fifth frame is ready at 8 s and shown at 10 s. With `history: 3`, a resize whose allocations take 500 ms does the same, for 500 ms.
- **The rate can keep changing.** A display that takes 20 ms for each picture changes it 51 times in a minute. Random pulses change it 79 times, with `max_move_percent: 50`, `period: 10ms`, two buffers and work of 2 + 5 ms.
- **A held rate can be much slower than asked.** 35 ms gives 60 ms, with a period of 10 ms and a `camera_interval` of 6. This is NOTES.md's open question.

NOTES.md also says that a queueing GPU whose drawings take exactly a frame's time may start early for good. That didn't show in 36 tries, each with two hitches in a row.
