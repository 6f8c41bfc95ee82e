# Reviews

## 2027-01-09, at 246f1e9
Work is written as simulation + drawing. Settings are the defaults and one frame is drawn at a time, unless given. Runs are a minute of made-up time, by a caller that isn't committed.

### What was tried
- About 50,000 random settings with steady work that fits: held rates, camera intervals, three kinds of GPU, stages that begin late, and then one stall. Each stopped missing refreshes, and got back its rate if it had time to spare.
- 3,000 cameras with up to 0.1% of drift, and pulses given up to 100 ms early or late, at full and held rates. All locked, and none cost a refresh.
- About 10,000 repeating patterns of uneven work in which every frame fits. These found the bug below.
- README.md's four examples in a new project, the first also on one core, and the gaps that README.md and NOTES.md name.

### Bug: uneven work that fits the rate can stutter for good
It was seen with three buffers and newest-only display, which are the defaults, and with all three kinds of GPU. About one in ten of the random patterns had it there, with the rate fixed. None had it with queued display, or with 2, 4 or 5 buffers.

1. **A held take loses every other picture.** Use `period: 20ms`, `min_frame_time: 40ms` and `rate.max_interval: 2`, as README.md advises for a take. Odd frames take 10 + 10 ms, and even ones 25 + 25 ms.
   - Right: about 1,498 pictures, with a miss or two at most while the times are learned. Every frame fits by NOTES.md's rule. If *every* frame takes 25 + 25 ms, nothing is missed, and making half of them lighter shouldn't cost pictures. Queued display misses 1.
   - Got: **749 shown, 749 missed and 748 discarded**, with misses from 120 ms to the end. On real threads, with `camera_interval: 2` and sleeps for the work, 10 s gave 124 shown and 124 missed, against 247 and 1 when queued.
2. **One hitch starts it, with every setting at its default.** Frames take 15 + 10 ms, but frames 10, 30, 50 and so on take 5 + 5 ms, and frame 600 takes 15 + 25 ms.
   - Right: one miss, and then a delay of 26 ms again. That's what happens without the light frames, or with queued display.
   - Got: nothing missed for 10 s, and then **151 misses and 2,698 late frames**, up to the end. The last delay is 33.3 ms, and the rate never drops.
3. **It can halve the rate for good.** With the defaults, odd frames take 5 + 5 ms and even ones 15 + 10 ms.
   - Right: the full rate, which queued display keeps with 1 miss.
   - Got: misses at 50 ms and twice more by 150 ms, and then half rate for the rest of the minute.
4. **Steady work has it for 2.4 s after a lighter scene.** With the settings of case 1, work goes from 2 + 3 ms to 25 + 25 ms at 10 s, and stays there.
   - Right: 2 misses at the jump, as with queued display, and then none, by rule 6.
   - Got: 32 misses, from 10.04 to 12.48 s.

In case 1, even frames are meant for refreshes that they can't meet. NOTES.md's rule for aiming a frame allows that, so the rule may have to change too.

### For the owner to decide
Each of these follows NOTES.md or README.md, or could fairly be meant, but could spoil a take.
- **One stall can halve the rate for good.** Work of 2 + 15 ms fits the full rate, but has no time to spare. After one drawing of 70 ms, it stays at half rate. So does the lightest work, with two buffers and a margin of 15 ms. So does steady work of 15 + 10 ms with no stall, if the display's first call is at 110 ms.
- **A short stall or a pause slows the wall for seconds.** With work of 2 + 3 ms, one drawing of 200 ms lowers the rate for 5 s. If the simulation pauses for 5 s, as it might between takes, the full rate is back 9 s after it resumes.
- **A late display can count two misses for one due refresh.** With `period: 10ms` and `min_frame_time: 40ms`, show a frame at 80 ms, start no other, and next call `refresh(130ms)`. Only 120 ms was due, but the report has 2 missed, since the refresh that it woke for counts too. NOTES.md doesn't say so.
- **A slow start freezes a finished frame.** If the first four simulations take 2 s each, the fifth frame is ready at 8 s and shown at 10 s. With `history: 3`, a resize whose allocations take 500 ms does the same, for 500 ms.
- **The rate can keep changing.** A display that takes 20 ms for each picture changes it 51 times in a minute. Random pulses change it 79 times, with `max_move_percent: 50`, `period: 10ms`, two buffers and work of 2 + 5 ms.
- **A held rate can be much slower than asked.** 35 ms gives 60 ms, with a period of 10 ms and a `camera_interval` of 6. This is NOTES.md's open question.

NOTES.md also says that a queueing GPU whose drawings take exactly a frame's time may start early for good. That didn't show in 36 tries, each with two hitches in a row.

## 2027-01-09, at 945e62a
A second look, where the review above didn't go, and written the same way. Its bug is still there.

### What was tried
- Real threads: stages inside `tasks.isolated`, pictures up to 8K, and a display that hangs. These found bugs 1 and 3.
- Steady loads in steps of 1 ms, from the start and after a cut from a light scene, to see which rate each ends at. These found bug 2.
- 6,000 chains on real threads, resized as they ran, and ended by a close, a failure, a panic or a deadline, some with a stage that joins late. None hung or showed a wrong pixel. In five more, each buffer's `cleanup` ran exactly once, through a resize and a panic in each stage.
- About 47,000 random settings with steady work, checked for delay as well as misses. Just one trailed by too much, and that was NOTES.md's exception for a queueing GPU.
- About 38,000 uneven patterns with pulses, stalls and a late display, leaving out three buffers with newest-only display. All settled.
- Random jitter, overload at a held rate, slow allocations after a resize, and cameras with up to 20 refreshes in a frame.

### Bug 1: a stage that's guarded against panics copies every picture
Run README.md's three threads with each stage inside `tasks.isolated`, as tests/threads.tests does so that a panic won't end the program. The buffer is a `unique type` that holds a `List<u32>` of the frame's size. The work is sleeps of 2 + 3 ms. The figures are for 5 s, after 12 s to settle, on four cores, and each isolated size was run twice.
- Right: the full rate and a delay of about 6 ms at any size, since README.md says that a buffer is "never copied". That's what every size gets without `isolated`, and what 16 x 16 gets with it.
- Got:

| Size | Interval | Shown, of 300 | Mean delay | Longest wait in `Wall.now()` |
|-|-|-|-|-|
| 1920 x 1080 | 1 | 299 and 300 | 11 and 14 ms | 3 ms |
| 3840 x 2160 | **2 and 3** | 150 and 100 | **33 and 43 ms** | 20 ms |
| 7680 x 4320 | **4** | 31, with over 50 missed | **217 and 235 ms** | 134 ms |

At 4K, `perf` puts 97% of the CPU time in `runtime.move_bytes`. At 8K, isolating any one stage is enough for a quarter of the rate. The camera's thread would wait too, in `Wall.pulse(Wall.now())`. A program that adds the package gets no warning, though `stet check` of the same caller inside the package gives `repeated-copy` at threads.stet:191.

### Bug 2: steady work on an overlapping GPU ends at half the rate that it fits
Use README.md's 50 Hz wall, with `period: 20ms` and `camera_interval: 2`. Every frame takes 6 + 36 ms from the start, and each drawing begins as soon as it's simulated, even if another is out.
- Right: three misses, and then an interval of 2, with about 1,499 pictures. The work fits that rate, so by rule 6 it misses nothing more. That's what happens with queued display, or with a GPU that queues or draws one at a time. Four buffers miss once more, and stay at 2.
- Got: an interval of 2 at 240 ms, more misses at 360, 440 and 520 ms, and then **an interval of 4 for good, with 754 pictures**.

At the default period, 70 loads of whole milliseconds end too slow in this way, such as 5 + 30 ms. With every setting at its default, 48 do, such as 6 + 45 ms, which ends at 4 and fits 3.

This needs three buffers and newest-only display, as the earlier bug does, but no uneven work, hitch or change of scene. So try it separately after that's fixed. Try these two cuts as well, which look like the earlier bug and need no overlap. Each follows 5 s of 2 + 3 ms.
- A steady 9 + 15 ms ends at half rate for good, where queued display keeps the full rate.
- With `camera_interval: 2`, a steady 6 + 29 ms ends at an interval of 4, where queued display ends at 2.

### Bug 3: a take that ends with the wall frozen reports no misses
On real threads, use `period: 20ms`, `margin: 5ms` and no work. The display's `show` blocks for 3 s at frame 50, which is about 1 s in. Another thread calls `Wall.close()` at 3 s, and the report is read once all the stages have ended.
- Right: about 100 missed, for the 2 s before the close. Rule 7 counts every due refresh, and NOTES.md says that those which the display sleeps through are all reported as missed.
- Got: **50 shown, 0 missed, 0 late**, so the take looks clean.

With `take_report()` at 3 s in place of the close, that report also has 0 missed. The next has all 149, so they're charged to the wrong take.

### For the owner to decide
- **A slightly heavier frame that comes every second or so misses every time.** Frames take 2 + 3 ms, but every 60th takes 2 + 5 ms. That misses 59 refreshes in a minute, and every 31st misses 116, while every 30th misses 1. A held half rate does the same, with 29 misses for every 50th, though the frame uses 7 of its 40 ms. The history forgives its one slowest sample, as NOTES.md says.
- **A small overload at the slowest rate costs many pictures.** With the rate fixed at 40 ms, 2 + 41 ms shows 1,000 of 1,500 pictures, where 1,463 could be drawn. 2 + 45 ms shows 750, where 1,333 could be. More buffers or queued display don't help. The pictures that are shown stay fresh.
- **A fast wall at a slow rate may never lock, if its period is only close.** Take a camera at 23.976 fps, `period: 2083us`, a `camera_interval` of 20, and an interval held at 40. The error still reaches half a camera frame after four minutes. So it does at `period: 4167us`, with 10 and 20, work of 2 + 81.34 ms and pulses given 4 ms late. There, `period: 4171us` locks. README.md says that the period "only has to be close", but not how close.
