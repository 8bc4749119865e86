# Reviews

## 2027-01-07, at d30d66d

One bug, which needs the site's folder to be replaced during a run. I found no wrong answer from `apply`, `--accept` or `drain` on a site that's left alone. The examples use README.md's site.

### What I tried

- A separate model, written from the tickets and NOTES.md, against the built program: 48,000 runs on 6,000 random sites, with 617,000 rows, 7,900 accepted proposals and trunks that close and reopen. Results, routes, named trunks, proposals, exit codes, links and plans all matched. Only 40 links were retagged.
- Odd CSV (byte-order marks, CR LF, headings on two lines, 16,384 columns, the header twice), odd names and tags, and links.csv cut at every byte.
- Symbolic links, pipes and folders in place of the site's files, a site inside plans/, a batch sent twice, and a run piped into another.
- 20 runs at once, 200 kills of `apply --accept`, and files that change during a run.
- Meshes, rings, grids and leaf-and-spine fabrics, and a million rows. The slowest batch took 36 seconds, for 50,000 refusals among 4,950 trunks. The slowest drain took 14, for 12,000 links on 400 switches.

I didn't try power cuts, a disk that ignores case, or files that the user may not write.

### Bugs

**1. If the site's folder is replaced during a run, a link that another run granted is lost, and its tag is given out twice.** That could happen in a restore, or when an edited copy of the site is swapped in.

Input, on a new site `ix`:

```sh
head=action,link,port_a,port_b,tags
printf '%s\n' $head reserve,second,cy1,di1,100 > small.csv
{ printf '%s\n' $head reserve,first,ann1,bo1,100
  yes 'reserve,x,ann1,bo2,
cancel,x,,,' | head -n 800000; } > big.csv    # These rows only make the run last.
tmp/main plan ix
tmp/main apply ix big.csv > big.out &
sleep 0.5
cp -a ix new; mv ix old; mv new ix
tmp/main apply ix small.csv
wait
```

Right answer: `second` is still saved if it was reported as reserved, and the first run fails or leaves the new folder alone. By rules 2 and 7 in NOTES.md, no tag has two links on a trunk, and a second run at the same time never loses a link.

What it did, every time: both runs exit with 0 and no warning. One reports `first,reserved,100,we`, and the other `second,reserved,100,we`. links.csv and the plans have only `first`, and `second` is in neither folder.

It also takes just one run. If SITE is a symbolic link that's pointed at another site during the run, that other site's links.csv is overwritten with the first site's links, and the exit code is 0.

### For the owner to decide

I saw each of these. They follow README.md or NOTES.md, or neither rules them out, but they could hurt someone.

1. **A misspelled optional column is ignored.** With `status` for `state` in trunks.csv, `drain` lists nothing and exits with 0, while the link is still on the trunk that's about to be unplugged. With `path` for `via`, a row that asks for `wn ne` is granted `we`. Should unknown columns get a warning, or a drain with no closed trunk?
2. **Files that are edited during a run aren't noticed by it.** A links.csv that's restored then is overwritten. If bo1 is given to Eve then, the run exits with 0 and its plan joins Ann to that port, and only the next run objects. A trunk that's closed then still gets the run's links.
3. **`--accept` can grant a route that nobody was shown.** Two rows are both proposed `wn ne` on tag 100. With `--accept` the later one gets `ws sx xe`, if the site has such a detour, and its reason is still `accepted the proposal`. The ticket says "that proposal". This is the first open question in NOTES.md.
4. **An accepted move can change a live link's tag.** A link on tag 100 with the range 100-101 was reported as `moved,101,wn ne`. The report has no old tag and doesn't say `retagged`, as a drain's does, though both members have to reconfigure.
5. **With `--accept`, a row can stay refused with no proposal though a route is free,** if an accepted move freed it. Sending the row again works.
6. **A lost drain report can't be had again.** `drain --retag > /dev/full` retags a link and exits with 3, and a second drain lists nothing. Only an earlier dry run says whom to tell.
7. **Sending a batch twice can change a tag.** With a on tag 2 and b on 3, the rows `cancel b`, `reserve b`, `cancel a` leave b on 3, and on 2 if they're sent again, as they might be after a crash.
8. **A cancellation's ports are ignored.** `cancel,a,cy1,di1` cancels Ann and Bo's link `a`.
9. **A column that's added to links.csv, such as notes, is dropped** by the next run, with no warning.

The owner has already settled these, and they're as documented: a links.csv or a batch that's cut short may go unnoticed, an older links.csv takes its members from ports.csv, Ann and ANN are two members, and names aren't escaped for spreadsheets.
