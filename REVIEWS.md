# Reviews

## 2027-01-07, of 65e957e

### Bug: a folder that's deleted and made again during a call gives a mix of both storms
**Input.** Run this in an empty folder on ext4, with a release build of the caller as `storm-report`. Both storms have the same 40 file names. The link loses 1 dB on every map of one, and 50 dB on every map of the other.

    make_maps() {  # FOLDER RATE
      mkdir $1; row=$(yes $2 | head -900 | tr '\n' ' ')
      for m in $(seq 10 49); do
        { printf 'rain-map 1\norigin_km 0 0\ncell_km 1\ndimensions 900 900\ntime 2027-01-07T12:%s:00Z\n' $m
          yes "$row" | head -900; } > $1/12$m.rain
      done
    }
    make_maps storm 1; make_maps new 50; echo 'a 0 0.5 1 0.5 23 1 1 10' > links.txt
    storm-report storm links.txt & sleep 0.1
    rm -r storm; mkdir storm; mv new/* storm; wait $!

**Right answer.** The call fails. NOTES.md's rule 7 says "A series never mixes the maps of two folders", and README.md says that a call fails with `FolderReplaced` if its path comes to lead to another folder. This folder is replaced once and for good, so it isn't the swap out and back that README.md excepts.

**What it did.** In 6 runs of 10 it exited with 0 and no warning, and printed a mixed series, such as 10 samples of 1.00 dB and then 30 of 50.00 dB. With `--outages 60`, 4 runs of 10 printed a history such as `down 33.0 min, up 7.0 min`, which is true of neither storm. The other runs met a missing file or folder, and failed.

To take the timing out of it, poll `analyze_storm` once on five maps of 1,000 by 1,000, remove the folder, make it again with the other rate, and finish the call. On ext4 that returned `Ok` with 1, 50, 50, 50 and 50 dB in 20 tries of 21, and `FolderReplaced` once. On tmpfs it failed rightly in all 10.

### For the owner to decide
Each of these was seen, and gives no warning.
- **A space in a link's name can change its numbers.** On the example storm, the plain report takes `Link 2 0.5 2.5 2.5 0.5 23 0.1286 1.0214` as a link named `Link`, with every number shifted and the last as its margin. It prints 68.62 dB at 5 minutes, where `Link2` gets 3.26 dB. A line that has a margin but lacks another number is misread too. Should the plain report be able to tell?
- **Maps that are rewritten in the same folder during a call are mixed.** Overwriting all five after the first was read gave 1, 50, 50, 50 and 50 dB. No rule forbids that, but it's the bug's harm.
- **A folder that's swapped out and back is mixed,** as README.md says. With a `latest` link flipping without a pause, 197 runs of 4,000 gave a mixed series. Rule 7 says "never".
- **A links file that's cut short is accepted,** unlike a map. A last margin of 20 that's cut to 2 shows a link down at 8 dB. A link named `#1` is taken for a comment, and a file with no links prints nothing and exits with 0.
- **A mark of 999 for no data is rain,** as README.md says. `0 999 0` gave an outage with a peak of 999 dB.
- **Rounding can decide an outage or a wet antenna,** as NOTES.md allows. One kilometre at 3 mm/h, with k = 0.1 and alpha = 1, is down against a margin of 0.3 dB. With cells of 0.333333 km, a link that ends at 1 km has its last millimetre in the fourth cell, and rain there alone adds the whole wet loss.

### What else was tried, with no bug found
- 300,000 paths against a model in exact fractions, with ends on corners, lines and borders, odd cell sizes and far origins. They only differed on cells of a millimetre, where the 2 micrometres by a corner show.
- 3,000 random storms through both reports against that model, with wet losses, missing cells, shared times, gaps, time zones and grids that change. Every line matched, apart from links beyond 1,000,000 km, which were rightly refused.
- Odd file names, folder paths, numbers and timestamps, a map cut at every byte, and a map twice in one file.
- Symbolic links that were flipped to lead out of the folder during 8,000 runs. Nothing outside was read.
- Calls that were dropped, paused for over a minute, moved between threads, run on small stacks, and run 100 at once.
- A year of 105,120 maps, as many with one time, a map of 7,000 by 3,500, a million links, and README.md's day of maps. None took over about 10 seconds.
- A plain sum beyond README.md's limit. Ten million cells over 1,000,000 km were 16 cm out, which no real link comes near.

## 2027-01-07, a second review, of 1bd620e
The code is the same as in the review above, so its findings still stand.

### Bug 1: a map that's renamed during a call is left out, and its outage with it
**Input.** A collector keeps its newest map as `latest.rain`. When the next one comes, it renames that map for its time, and puts the new one in its place by way of a dot name, as README.md advises. Run this in an empty folder, with a release build of the caller as `storm-report`. The link loses 50 dB on the map of 12:50, and 1 dB on the others.

    make_map() {  # FILE MINUTE RATE
      { printf 'rain-map 1\norigin_km 0 0\ncell_km 1\ndimensions 900 900\ntime 2027-01-07T12:%s:00Z\n' $2
        yes "$(yes $3 | head -900 | tr '\n' ' ')" | head -900; } > storm/$1
    }
    mkdir storm; echo 'a 0 0.5 1 0.5 23 1 1 10' > links.txt
    for m in $(seq 10 49); do make_map 12$m.rain $m 1; done
    make_map latest.rain 50 50; make_map .next 51 1
    storm-report --outages 150 storm links.txt & sleep 0.1
    mv storm/latest.rain storm/1250.rain; mv storm/.next storm/latest.rain; wait $!

**Right answer.** The link is down from 12:50 with a peak of 50 dB, or else the call fails. NOTES.md's rule 6 says "Every map in the folder is reported once, in time order, or else the call fails". The map of 12:50 is in the folder, whole and under a map's name, before the call, all through it and after it. A call with no renames reports that outage, and so does one made after them. Unlike the cases in the review above, the folder isn't replaced and no file is rewritten.

**What it did.** In 10 runs of 10 on ext4, and 10 of 10 on tmpfs, it exited with 0 and printed only this:

    a, 23 GHz, margin 10 dB: down 0.0 min, up 43.5 min, unknown 0.0 min

The plain report also leaves out the 50 dB sample, with no warning. With a hold of 66 there's a false gap, `no map from 2027-01-07T12:50:06Z to 2027-01-07T12:51:00Z`, and still no outage.

A single rename can lose a map too, with nothing put in its place. On ext4, with 8,640 small maps, one was renamed from `aNNNNN.rain` to `bNNNNN.rain` within about 3 ms of the caller's start. In 33 runs of 300 it exited with 0 and printed 8,639 samples. The other runs printed them all, or failed.

### Bug 2, a small one: exact ties don't always go to the first
**Input.** Maps have origin 0 0, cells of 1 km and one row.
- For a peak, the maps are `1 1 3` at 12:00 and `3 1 1` at 12:05, as when a shower moves along a link. Run `--outages 300` with the line `east 0 0.5 3 0.5 23 0.1286 1.0214 0.5`.
- For top cells, the map is `4 3` and then 43 zeros. Run the plain report with the line `a 0.25 0.5 43.5 0.5 23 1 1 10`.

**Right answer.** The peak is at 12:00, since the link has 2 km at 1 mm/h and 1 km at 3 mm/h on both maps, and NOTES.md says "at the earliest time if several tie". The top cells are (0,0) and then (1,0), since 0.75 km at 4 and 1 km at 3 are both exactly 3 dB, and NOTES.md says "Ties are in the order of the path". Neither rule makes an exception for rounding.

**What it did.** It printed `peak 0.65 dB at 2027-01-07T12:05:00Z`, though the same link with its ends swapped got 12:00. Of the 343 rows of three rates from 1 to 7, each followed by its mirror image, 45 got the later time. The top cells were `(1,0) 3.00  (0,0) 3.00`, which was the only wrong order in 174 such ties. The printed decibels were right in both examples.

### For the owner to decide
Each of these was seen.
- **Tiles of one scan hide each other if their times differ at all.** A western tile of 12:00:00 had a link down at 40 dB, and an eastern one of 12:00:01 didn't cover it. With a hold of 300 the link was down for one second, and then unknown, with totals of `down 0.0 min` and `unknown 5.0 min`. That follows NOTES.md. Should a map end another's hold for a link that it doesn't cover?
- **A compressed map is passed over with no warning.** After `gzip 1205.rain`, the plain report just lacks that sample, and with a hold of 900 the map before it stands in its place. NOTES.md allows that.
- **Long storms take a lot of memory.** With 4,000 links and 3 top cells, `analyze_storm` peaked at 4.3 GB for a week of five-minute maps, and 12.9 GB for three weeks. That's about three times what stays in use once it returns. The three weeks also held the thread for 8 seconds at the end, without yielding.
- **Some editors' links files are misread.** After a byte order mark, a `#` comment on line 1 is a bad line, and a link that's commented out there as `#a …` is reported. A file with bare CR line endings that starts with a comment prints nothing, and exits with 0.

### What else was tried, with no bug found
- 280,875 values of `R^alpha` against 50-digit arithmetic, since README.md says that its accuracy isn't proved. The worst relative error was 1.2e-16. Each rate was read as the nearest float, even halfway cases of over 800 digits.
- A host that made 240,000 good, failed and rejected calls, used 15,000 short threads, and dropped 1,500 calls. No memory or file descriptors leaked.
- Calls under a storm of signals, after a fork, with no file descriptor or just one to spare, under 858 memory limits, and 2,000 at once on one thread. Each gave the right answer or a clear error.
- About 8,000 calls while maps were replaced under their own names by renaming, on ext4 and tmpfs. None was lost or repeated.
- A map of 4.5 GB, 200 MB of zero bytes, and 30,000 maps as symbolic links, as hard links or with Latin-1 names. None took over 10 seconds. The outages of 4,000 links grew in step with the maps, to 30 seconds and 1.2 GB for 90 days of small ones.
- Absolute, looping and dangling symbolic links, far-off file dates, rates and a wet loss of -0, links from a pipe, and output to a full disk.
