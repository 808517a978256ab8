# Reviews

Bugs 1, 2, 3, 9 and 10 have since been fixed, and so has the first half of 6. The owner has settled the other bugs and
the thirteen questions as the page is, and README.md gives them among its limits.

## 2027-01-09, at a8d893a

I built the page and drove it in Chromium, with files opened through **Open a log**. I tried the ticket's ratings,
odd ratings, handovers at the margin's edges, odd names, changing each of those twice, sorting by a column and then
removing it, the download, the print styles, and three widths. I tried files that were cut short, joined, doubled or
written in other ways, and most of the limits that README.md names.

The proved rules held. In 60 random logs with 207 events, each height, peak, rating cell, holder and count of events
over the rating matched a separate model. A 149 MB file of 8 million samples opened in 13 s. Nothing panicked.

Below, readings are (x, y, z) in g. Standing is (0, 0, 1), and air is (0, 0, 0). Unless a case says otherwise, a log
has `# Range: 50 g` and 1,000 samples a second, starts at 10:00 UTC on 2026-12-03, and starts and ends with 2 s of
standing.

### Bugs, worst first

**1. A turn in a gap is put down to one holder, as a tip with "no free fall".**

- **Input:** a minute of standing, no samples for 6 h, (1, 0, 0) for 90 ms, (9, 0, 0) for 20 ms, and a last minute of
  (1, 0, 0). The two minutes have 100 samples a second. That's a logger that a knock wakes, and that keeps the moment
  before it. A has the crate from 10:00, and B from 12:00.
- **Right:** a knock that's B's, and an unseen turn that reads "can't tell" and names both A and B. The crate was
  already lying flat when the log resumed. README.md says that a crate that's on another side after a gap has had an
  unseen turn, and that nobody is blamed alone for what may have been someone else's. With 101 ms in place of 90,
  the page gives that answer.
- **It did:** "Tipped over onto its left face", "no free fall", "Who had it: B". There's no unseen turn and no
  warning about a fall. A has 0 disputed, and a highest drop of "none".
- It does the same with (0.94, 0, 0.34) for 30 s in place of the 90 ms, which is a crate on its side with one end
  propped up.
- It happens before a gap too. Take 2 s of standing, (8, 0, 1) for 20 ms, standing for 50 ms, no samples for 6 h,
  and a last minute of (1, 0, 0), with a margin of 0. That's a tip with "no free fall" that's A's alone, though the
  crate was last seen upright after the knock, and B had it for four of those hours.

**2. A rattle just before the landing turns a 1.2 m drop into "no free fall".**

- **Input:** air for 455 ms, one sample of (0, 0, 0.5), air for 44 ms, and (0, 0, 25) for 20 ms.
- **Right:** a drop of 123 cm, as it is without that sample, or a minimum, or at the least "can't tell". README.md
  says that a height says "at least" if the crate rattled or scraped past something on the way. The log falls outside
  rule 1's wording of free fall, but it shows 499 ms of weightlessness in the 500 ms before the blow.
- **It did:** a knock, "The log shows no free fall before it", with no warning. The holder's highest drop is "none".
- That happens with 39 to 49 ms of air after the sample. It also happens with air for 440 ms, a scrape of (0.6, 0, 0)
  for 30 ms, and air for 30 ms.
- A later rattle gives an exact height that's too low. With air for 464 ms, the sample, and air for 35 ms, it's
  "106 cm" with no "at least", for a fall of 123 cm.

**3. A clipped blow is given as exact, and cleared against the rating, when the file's notes disagree about the range.**

- **Input:** `# Sensor range: 200 g` and `# Selected range: 16 g` above the names. Then air for 400 ms, and
  (0, 0, 16) for 20 ms. The rating is 20.
- **Right:** "at least 16.0 g" and "can't tell". SPEC.md says that a reading at the limit is always a minimum, and
  README.md that the file's largest value is taken for the range if its notes disagree.
- **It did:** "Its range is ±200 g", a peak of "16.0 g", "4.0 g under", and "Every recorded blow was within the
  20.0 g rating".
- The peak is exact too if `# Range: 200 g` is followed by `# Z range: 16 g` or `# Range: 16000 mg`. So it is if
  `# Range: 16 g` comes among the samples, before the drop, as when a logger is restarted with another setting.

**4. A comma between thousands is read as a decimal point, so every blow in a file in mg vanishes.**

- **Input:** the names `time (s),x (mg),y (mg),z (mg)`, with standing as `0,0,998`. Then air for 400 ms, and
  `0,0,"25,000"` for 20 ms, as a spreadsheet saves a column that's formatted with commas.
- **Right:** a drop of 78 cm at 25.0 g, or a refusal. The file is separated by commas, and its times have points.
- **It did:** "No blow was recorded. Nothing reached 2.5 g", with no warning.
- `# Range: 2,000 g` is likewise read as ±2 g. A 30 g knock is then "at least 30.0 g", and 2.1 g is a knock at the
  sensor's limit. **Change** refuses the same "2,000", since it could be two numbers.

**5. A row that was cut short becomes a blow that never happened.**

- **Input:** a crate that only stands, with times in seconds from 0. The power fails partway through the row for 4 s,
  and the logger carries on at 30 s, which leaves the line `4.000,0.000,30.000,0.000,0.000,1.000` under four names.
- **Right:** a refusal that names the line. README.md says that a file with a damaged row is refused.
- **It did:** "Struck on its front face", 30.0 g, as the headline. In ms and mg, with a range of 200 g, the line
  `4000,0,0,130000,0,0,1000` is a knock of 130.0 g.
- A last line does it too. If z is always `9.980000e-01`, and the file ends at `9.98000` with no line end, there's
  a knock of 10.0 g.

**6. Time that the page itself calls unrecorded counts as recorded next to a blow.** A dead sensor writes zeros,
which README.md calls a gap.

- **Input:** ten minutes of standing, an hour of (0, 0, 0), (0, 0, 30) for 20 ms, and ten minutes of standing, at 50
  samples a second.
- **Right:** "can't tell", by rule 4, since nothing was recorded before the blow.
- **It did:** "The log has nothing for 1 h of this time", and yet "no free fall", with a highest drop of "none".
- Likewise for a topple that kills the sensor. From 2 s, (x, z) goes in straight lines through (-0.44, 0.9) at 5 s,
  (-0.45, 0.8) at 6.1 s, (-0.43, 0.66) at 6.3 s, (-0.33, 0.31) at 6.5 s, (-0.21, 0) at 6.6 s and (-0.02, -0.48) at
  6.7 s. Then come (-17, 0, -8) for 20 ms and (-1, 0, 0) for 300 ms. If the log ends there, the crate ended up
  "unknown", which is right. If it ends with 10 s of zeros, the crate ended up "upright".

**7. A pothole's toss is a drop if its push is under 2.5 g.**

- **Input:** five minutes of road at 100 samples a second, with noise of 0.12 g in z and 0.03 g in x and y. Then
  (0, 0, 2.4) for 80 ms, air for 224 ms, (0, 0, 6) for 20 ms, and five more minutes of road.
- **Right:** a road bump, as it is with a push of 2.6 g. README.md's rule 2 says that a pothole's toss isn't a drop.
- **It did:** "Dropped 6 cm onto its bottom face", and "It was thrown".

**8. The cursor says "Nothing was recorded" on a blow that was.**

- **Input:** standing at a sample an hour, where the third of five is (0, 0, 30).
- **Right:** the cursor, which starts on that sample, reads 30.00 g.
- **It did:** the report lists a knock of 30.0 g, but the diagram says "Nothing was recorded", with no readings.

### For the owner to decide

I saw each of these. README.md gives most of them as limits, but each could mislead a claim.

1. **Should a fall with no hard landing get a warning?** Air for 500 ms and then 2.4 g for 350 ms is "No blow was
   recorded". So is a log that ends after 500 ms of air, as when the landing kills the logger.
2. **Should these falls read "can't tell"?** Each is a knock of 25.0 g with "no free fall":
   - Air for 500 ms, and a landing that starts with 45 ms at 2 g.
   - A fall of 500 ms that spins the logger at 0.45 g.
   - A clip of (3, 0, 1) for 10 ms, and then air for 295 ms, which is 43 cm.
3. **Should these heights say "at least"?** A drop of 44 cm, 1.2 s at a lean of 18°, and a fall of 148 cm is "Dropped
   44 cm", with a bounce. Air for 300 ms, a scrape of 0.5 g for 260 ms, and air for 100 ms is "Dropped 5 cm".
4. **Should a blow that the logger barely caught be cleared?** At 20 samples a second, one sample of 6 g reads "9.0 g
   under", and "Every recorded blow was within the 15.0 g rating". Only its account says that the top may be missed.
5. **Should a flat top count as the limit?** A 16 g sensor that clips at 15.5 g gives an exact "15.5 g", and "4.5 g
   under" a rating of 20. So does one of unknown range, if another direction reached 16.2 g.
6. **Should a turn in a silence of under half an hour be called gentle?** After 29 minutes with no sample, a crate
   on its side has had a "Gentle turn", with "no free fall".
7. **Should Print give the whole report?** With 41 events it gives the 25 on the screen, and "1–25 of 41", under a
   line that counts 41 as over the rating. The only drop was last, and so left out. A page holds at most 100 rows.
   The download has them all.

## 2027-01-09, at 5a9640f

A second review of the same code, which looks where the one above didn't. Its eight bugs are unfixed, and aren't
repeated here. I drove the built page in Chromium, and tried files with more than one set of readings or times, loggers
that sleep or have coarse steps, rides against handling, throws, leans, and losing what was typed.

These held:

- In each of the 24 ways to mount the logger, set by **Change**, drops on 25 faces, edges and corners were named right.
- Some 2,300 random clicks, zooms, drags, keys and changes, over nine odd files and the examples, gave no panic.
- Logs with 32,000 events, 32,000 blows in one event or 4,000 tips opened in under 8 s. Each then took a rating, or 50
  handovers, in under a second.
- Printed to an A4 PDF, both tables kept every column, also from dark mode and with 40-character names. With those
  names and a rating, nothing scrolled sideways at ten widths from 320 to 1,440 px.

Logs are written as above. *The topple* is the one in bug 6 above, from 2 s to the end of its (-17, 0, -8). The numbers
go on from that review's.

### Bugs, worst first

**9. Of two sets of x, y and z, the first is used without a word, so a 60 g drop is cleared.**

- **Input:** `# Range: 200 g`, and the names `time,low x,low y,low z,high x,high y,high z`, as from a logger with a 16 g
  sensor and a 200 g one. Then air for 400 ms, and 20 ms in which low z is 16 and high z is 60. The rating is 20.
- **Right:** 60.0 g and "40.0 g over", as it is with the high columns first, or else a refusal. README.md says that a
  file reads the same however its columns are named and ordered.
- **It did:** "16.0 g", "4.0 g under" and "Every recorded blow was within the 20.0 g rating". Nothing says which columns
  were read.
- With `time,compass x,compass y,compass z,accel x,accel y,accel z` and a compass that reads (0.1, 0.2, 0.95), it's
  "No blow was recorded", with no warning.

**10. A crate that the log shows on another side "ended up upright", or "was never turned over".**

- **Input:** the topple, (-1, 0, 0) for 300 ms, no samples for 6 h, and a minute of standing at a sample a second.
  That's a logger that sleeps soon after a blow, in a crate that someone stood up again. A has it from 09:00.
- **Right:** a tip and then an unseen turn, as it is with 600 ms in place of 300. At the least it ended up "unknown",
  as when the log ends there. README.md says that a crate that's on another side after a gap has had an unseen turn.
- **It did:** one knock, "Struck on its top right edge", that ended up "upright". "Not upright" is "Never", and A's
  highest drop is "none". With a sample every 10 minutes from 10 minutes after it, the topple is "Jolted by the road".
- With a sample every 10 minutes, take an hour of standing, one each of (1, 0, 0), (0, 0, -1) and (-1, 0, 0), and an
  hour of standing. The report says "the crate was never turned over", and "Not upright" is "Never". It says the same
  at a sample an hour, if the third of five is (0, 0, -1), though that one comes after a gap.

**11. A sideways shove is taken for an upward throw, which halves the height.**

- **Input:** (0.8, 0, 1) for 600 ms, air for 500 ms, and (0, 0, 25) for 20 ms. That's a crate on a stack, which goes
  off the front as the truck brakes hard.
- **Right:** 123 cm, as it is if the shove lasts 450 ms. It stood upright, and z is never over 1 g before the fall, so
  nothing pushed it up.
- **It did:** "Dropped 63 cm" and "It was thrown", with no "at least". A shove of 0.7 g gives 74 cm, and 1 g gives 42.

**12. A crate that never left the floor of a warehouse is "Jolted by the road".**

- **Input:** an hour of standing at a sample every 5 minutes. Then the logger wakes for standing for 100 ms, (0, 0, 10)
  for 20 ms and (0, 0, 0.8) for 100 ms. After 5 minutes with no sample, there's another hour like the first.
- **Right:** a knock, and Riding "Never". README.md says that a ride is three minutes or more of shaking, and this log
  shows 120 ms of it.
- **It did:** a road bump, "Jolted by the road, through its bottom face", and Riding "5 min".
- A fast logger does it too. At 100 samples a second, take (0, 0, 6) for 20 ms and a minute of standing, seven times
  over, between two stands of ten minutes. That's seven road bumps, and Riding "6 min".

**13. A still crate rides for hours if its sensor has coarse steps.**

- **Input:** two hours of standing at a sample a second, where z is 1.0625 in every hundredth sample from the 51st.
  That's one step of an 8-bit sensor of ±8 g, and a standard deviation of 0.006 g.
- **Right:** Riding and Handled are "Never". README.md says that steady noise of up to 0.03 g isn't movement.
- **It did:** Riding "1 h 58 min".
- With normal noise of 0.012 g, rounded to that step, three runs gave 35 to 92 minutes of riding and 17 to 66 of
  handling. Noise of 0.015 g, written with one decimal at 50 samples a second, was handled for 29 of 30 minutes. Steps
  of 0.049 g or less were fine.

**14. A padded topple's bounce is a drop.** This is near bug 7, but here the push is a blow.

- **Input:** the topple, (-1.8, 0, 0) for 110 ms as the padding springs back, air for 180 ms, (-6, 0, 0) for 20 ms, and
  a last 2 s of (-1, 0, 0).
- **Right:** one tip onto its right face, as it is with 90 ms in place of 110. README.md says that a topple's bounce
  isn't a drop.
- **It did:** no tip. There's a knock on the top right edge that ended up "upright", and then a drop of 4 cm.

**15. The log is refused if the drop kills the sensor early in the trip.**

- **Input:** at 100 samples a second, a minute of standing, air for 400 ms, (0, 0, 20) for 20 ms, standing for 1 s, and a
  last 15 minutes of zeros. That's in proportion to a sensor that dies on the first day of two weeks.
- **Right:** a drop of 78 cm and then a gap, as it is with 500 s of zeros. README.md calls a dead sensor's time a gap.
- **It did:** refused the file, and said "Export the raw acceleration, with gravity left in", which it already is.

**16. The time is guessed where it isn't clear.**

- **Input:** the names `uptime,timestamp,x,y,z`, with ms since the start and then a full date. Then air for 400 ms, and
  (0, 0, 60) for 20 ms, with a range of 200 g.
- **Right:** a drop of 78 cm on 3 December, as it is with the two columns swapped, or else a refusal. README.md says
  that a file is refused if it isn't clear which column is the time.
- **It did:** a knock on "Day 1" at 00:40. It does warn that the log can't show a fall.
- With one column, named `time (0.1 ms)`, its counts are read as ms. The drop is then a knock with "no free fall", and
  there's no warning. And a time such as `20261203100030` is dated "Mon 20 Jan 2612".

**17. A crate that's tossed up onto something gets a height that it never fell.**

- **Input:** (0, 0, 2) for 400 ms, air for 450 ms, and (0, 0, 3) for 20 ms.
- **Right:** about 1 cm. That push makes it climb for 400 ms, and README.md measures a throw from the top of its arc.
- **It did:** "Dropped 25 cm", with "226 ms was on the way down".

### For the owner to decide

8. **Should typed handovers be so easy to lose?** One click beside the Handovers box closes it, and throws away all that
   was typed in it. Once applied, they and the rating are lost with no question on a reload, or if the same file is
   dropped on the page again.
9. **Is a crate that's fallen against a wall upright?** It leans to 50° in a second, hits with (-12, 0, 1) for 20 ms, and
   stays at (-0.77, 0, 0.64) for two days. That's a knock that ended up "upright", and "Not upright" is "Never".
10. **Should standing a crate up again count as a tip?** Raised from its side over 4 s, and set down with 3 g, it has
    "Tipped over onto its bottom face". That counts under Tips for the holder who put it right.
11. **Should one sample decide which way is up?** If a log's first sample is (1, 0, 0), and it then stands for an hour,
    there's a gentle turn and "Not upright: 1 h". A flat drop in it is "onto its right face". **Change** can correct it.
12. **Should a small blow name the event when a far harder one follows?** (3, 0, 1) for 10 ms, standing for 900 ms, and
    (0, 40, 1) for 20 ms is "Struck on its left face" at 40.0 g, though the front took that. A 5 cm drop, standing for
    1.1 s, and a ram of 60 g from the side is "Dropped 5 cm onto its bottom face", with the ram as its bounce.
13. **Should a total say "Never" of time that wasn't recorded?** At a sample an hour, a crate that's on its side in
    every sample for three days has "Not upright: Never", above an unseen turn that left it on its side.
