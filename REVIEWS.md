# Reviews

## 2027-01-07, of 65e957e

### Bug: a folder that's deleted and made again during a call gives a mix of both storms
**Input.** Run this in an empty folder on ext4, with a release build of the caller as `storm-report`. Both storms have the same 40 file names. The link loses 1 dB on every map of one, and 50 dB on every map of the other.

    make_maps() {  # FOLDER RATE
      mkdir $1; row=$(yes $2 | head -900 | tr '\n' ' ')
      for m in $(seq 10 49); do
        { printf 'rain-map 1\norigin_km 0 0\ncell_km 1\ndimensions 900 900\ntime 2027-01-07T12:%s:00Z\n' $m
          yes "$row" | head -900; } > $1/12$m.rain
      done
    }
    make_maps storm 1; make_maps new 50; echo 'a 0 0.5 1 0.5 23 1 1 10' > links.txt
    storm-report storm links.txt & sleep 0.1
    rm -r storm; mkdir storm; mv new/* storm; wait $!

**Right answer.** The call fails. NOTES.md's rule 7 says "A series never mixes the maps of two folders", and README.md says that a call fails with `FolderReplaced` if its path comes to lead to another folder. This folder is replaced once and for good, so it isn't the swap out and back that README.md excepts.

**What it did.** In 6 runs of 10 it exited with 0 and no warning, and printed a mixed series, such as 10 samples of 1.00 dB and then 30 of 50.00 dB. With `--outages 60`, 4 runs of 10 printed a history such as `down 33.0 min, up 7.0 min`, which is true of neither storm. The other runs met a missing file or folder, and failed.

To take the timing out of it, poll `analyze_storm` once on five maps of 1,000 by 1,000, remove the folder, make it again with the other rate, and finish the call. On ext4 that returned `Ok` with 1, 50, 50, 50 and 50 dB in 20 tries of 21, and `FolderReplaced` once. On tmpfs it failed rightly in all 10.

### For the owner to decide
Each of these was seen, and gives no warning.
- **A space in a link's name can change its numbers.** On the example storm, the plain report takes `Link 2 0.5 2.5 2.5 0.5 23 0.1286 1.0214` as a link named `Link`, with every number shifted and the last as its margin. It prints 68.62 dB at 5 minutes, where `Link2` gets 3.26 dB. A line that has a margin but lacks another number is misread too. Should the plain report be able to tell?
- **Maps that are rewritten in the same folder during a call are mixed.** Overwriting all five after the first was read gave 1, 50, 50, 50 and 50 dB. No rule forbids that, but it's the bug's harm.
- **A folder that's swapped out and back is mixed,** as README.md says. With a `latest` link flipping without a pause, 197 runs of 4,000 gave a mixed series. Rule 7 says "never".
- **A links file that's cut short is accepted,** unlike a map. A last margin of 20 that's cut to 2 shows a link down at 8 dB. A link named `#1` is taken for a comment, and a file with no links prints nothing and exits with 0.
- **A mark of 999 for no data is rain,** as README.md says. `0 999 0` gave an outage with a peak of 999 dB.
- **Rounding can decide an outage or a wet antenna,** as NOTES.md allows. One kilometre at 3 mm/h, with k = 0.1 and alpha = 1, is down against a margin of 0.3 dB. With cells of 0.333333 km, a link that ends at 1 km has its last millimetre in the fourth cell, and rain there alone adds the whole wet loss.

### What else was tried, with no bug found
- 300,000 paths against a model in exact fractions, with ends on corners, lines and borders, odd cell sizes and far origins. They only differed on cells of a millimetre, where the 2 micrometres by a corner show.
- 3,000 random storms through both reports against that model, with wet losses, missing cells, shared times, gaps, time zones and grids that change. Every line matched, apart from links beyond 1,000,000 km, which were rightly refused.
- Odd file names, folder paths, numbers and timestamps, a map cut at every byte, and a map twice in one file.
- Symbolic links that were flipped to lead out of the folder during 8,000 runs. Nothing outside was read.
- Calls that were dropped, paused for over a minute, moved between threads, run on small stacks, and run 100 at once.
- A year of 105,120 maps, as many with one time, a map of 7,000 by 3,500, a million links, and README.md's day of maps. None took over about 10 seconds.
- A plain sum beyond README.md's limit. Ten million cells over 1,000,000 km were 16 cm out, which no real link comes near.
