# Reviews

All three bugs below have since been fixed, as have item 2, item 13 and item 1's drain. The owner has settled that the other items stand.

## 2027-01-07, at d30d66d

One bug, which needs the site's folder to be replaced during a run. I found no wrong answer from `apply`, `--accept` or `drain` on a site that's left alone. The examples use README.md's site.

### What I tried

- A separate model, written from the tickets and NOTES.md, against the built program: 48,000 runs on 6,000 random sites, with 617,000 rows, 7,900 accepted proposals and trunks that close and reopen. Results, routes, named trunks, proposals, exit codes, links and plans all matched. Only 40 links were retagged.
- Odd CSV (byte-order marks, CR LF, headings on two lines, 16,384 columns, the header twice), odd names and tags, and links.csv cut at every byte.
- Symbolic links, pipes and folders in place of the site's files, a site inside plans/, a batch sent twice, and a run piped into another.
- 20 runs at once, 200 kills of `apply --accept`, and files that change during a run.
- Meshes, rings, grids and leaf-and-spine fabrics, and a million rows. The slowest batch took 36 seconds, for 50,000 refusals among 4,950 trunks. The slowest drain took 14, for 12,000 links on 400 switches.

I didn't try power cuts, a disk that ignores case, or files that the user may not write.

### Bugs

**1. If the site's folder is replaced during a run, a link that another run granted is lost, and its tag is given out twice.** That could happen in a restore, or when an edited copy of the site is swapped in.

Input, on a new site `ix`:

```sh
head=action,link,port_a,port_b,tags
printf '%s\n' $head reserve,second,cy1,di1,100 > small.csv
{ printf '%s\n' $head reserve,first,ann1,bo1,100
  yes 'reserve,x,ann1,bo2,
cancel,x,,,' | head -n 800000; } > big.csv    # These rows only make the run last.
tmp/main plan ix
tmp/main apply ix big.csv > big.out &
sleep 0.5
cp -a ix new; mv ix old; mv new ix
tmp/main apply ix small.csv
wait
```

Right answer: `second` is still saved if it was reported as reserved, and the first run fails or leaves the new folder alone. By rules 2 and 7 in NOTES.md, no tag has two links on a trunk, and a second run at the same time never loses a link.

What it did, every time: both runs exit with 0 and no warning. One reports `first,reserved,100,we`, and the other `second,reserved,100,we`. links.csv and the plans have only `first`, and `second` is in neither folder.

It also takes just one run. If SITE is a symbolic link that's pointed at another site during the run, that other site's links.csv is overwritten with the first site's links, and the exit code is 0.

### For the owner to decide

I saw each of these. They follow README.md or NOTES.md, or neither rules them out, but they could hurt someone.

1. **A misspelled optional column is ignored.** With `status` for `state` in trunks.csv, `drain` lists nothing and exits with 0, while the link is still on the trunk that's about to be unplugged. With `path` for `via`, a row that asks for `wn ne` is granted `we`. Should unknown columns get a warning, or a drain with no closed trunk?
2. **Files that are edited during a run aren't noticed by it.** A links.csv that's restored then is overwritten. If bo1 is given to Eve then, the run exits with 0 and its plan joins Ann to that port, and only the next run objects. A trunk that's closed then still gets the run's links.
3. **`--accept` can grant a route that nobody was shown.** Two rows are both proposed `wn ne` on tag 100. With `--accept` the later one gets `ws sx xe`, if the site has such a detour, and its reason is still `accepted the proposal`. The ticket says "that proposal". This is the first open question in NOTES.md.
4. **An accepted move can change a live link's tag.** A link on tag 100 with the range 100-101 was reported as `moved,101,wn ne`. The report has no old tag and doesn't say `retagged`, as a drain's does, though both members have to reconfigure.
5. **With `--accept`, a row can stay refused with no proposal though a route is free,** if an accepted move freed it. Sending the row again works.
6. **A lost drain report can't be had again.** `drain --retag > /dev/full` retags a link and exits with 3, and a second drain lists nothing. Only an earlier dry run says whom to tell.
7. **Sending a batch twice can change a tag.** With a on tag 2 and b on 3, the rows `cancel b`, `reserve b`, `cancel a` leave b on 3, and on 2 if they're sent again, as they might be after a crash.
8. **A cancellation's ports are ignored.** `cancel,a,cy1,di1` cancels Ann and Bo's link `a`.
9. **A column that's added to links.csv, such as notes, is dropped** by the next run, with no warning.

The owner has already settled these, and they're as documented: a links.csv or a batch that's cut short may go unnoticed, an older links.csv takes its members from ports.csv, Ann and ANN are two members, and names aren't escaped for spreadsheets.

## 2027-01-07, second review, at cdbcf25

Two more bugs: a drain that takes minutes, and a way of naming the site that's refused. I found no wrong route, tag or plan, and no lost link. The code hasn't changed since the review above, so its bug is still open.

### What I tried

I looked where that review didn't, or hardly did.

- Retags. A separate model that tries every path matched 60,000 drains of crowded sites, and their dry runs: reports, exit codes, links and plans. They had 2,679 retagged links, 61,000 moved and 38,000 stuck, with tags up to 4094 and names that aren't ASCII.
- Failing disks, in the built program. I made each file call of `apply`, `--accept`, `drain`, a dry run and `plan` fail in turn, with access denied, a full disk, an I/O error or an interruption, and killed the run at each. In about 4,600 runs, the links were always the old or the new, no failure passed for success, and running it again put everything right. A trace shows links.csv synced before its rename, and its folder after.
- Signals, a limit on file size, a closed or non-blocking output, slow pipes, misspelled options, and odd names for the site, its switches and the files in plans/.
- Speed, when half the spines or a whole core closes, on a ring of 300 switches, and on 1,500 sparse ones, with up to 100,000 links. No run took over 8 seconds. Then drains that need many rounds, which found bug 1.

I didn't try real power cuts, a disk that ignores case, or a site that several users share.

### Bugs

**1. `drain --retag` takes minutes for 4,092 links, if the port that they share is nearly full.**

Input: three cities, each a mesh of 20 switches, with an old and a new trunk from A to each of the others. One port in A has 2,046 links to B and 2,046 to C, which leaves it one free tag. No row names a tag or a path. Then the two old trunks close.

```sh
mkdir ix
awk 'BEGIN {
  T = "ix/trunks.csv"; P = "ix/ports.csv"
  print "trunk,switch_a,switch_b,state" > T
  print "port,member,switch\ncloud,Cloud,A0\nother,Other,A0" > P
  print "action,link,port_a,port_b,tags"
  for (c = 1; c <= 3; c++) {
    s = substr("ABC", c, 1)
    for (i = 0; i < 20; i++) for (j = 0; j < i; j++) print s i "-" j "," s i "," s j "," > T
    if (s == "A") continue
    print "old" s ",A0," s "0,\nnew" s ",A0," s "0," > T
    print "p" s ",P" s "," s "0\nq" s ",Q" s "," s "0" > P
    for (i = 0; i < 2046; i++) print "reserve,x" s i ",cloud,p" s ","
    for (i = 0; i < 2046; i++) print "reserve,y" s i ",other,q" s ","
  }
}' > batch.csv
tmp/main apply ix batch.csv > /dev/null
sed -i '/^old/s/$/closed/' ix/trunks.csv
time tmp/main drain ix --retag > report.csv
```

Right answer: all 4,092 links are retagged within seconds. The drain's ticket (9315f69) says "Draining thousands of links should take seconds at most", and README.md gives 3 seconds for as many links among 4,950 trunks. This site has 574.

What it did: it retagged them all and exited with 0, but took 146 seconds on an idle machine. The dry run took 225, and a `plan` that was started meanwhile waited for all of that.

| With one change | Seconds |
|-|-|
| The links are named `x0B`, `x0C` and so on, in place of `xB0`, `xC0` | 0.4 |
| The port has 13 free tags (2040 for 2046) | 14 |
| The port has 93 free tags (2000 for 2046) | 2 |
| Each city has one switch | 3 |

**2. A site whose path ends in `/.` is refused.** This one is small, and changes nothing. A script could meet it by passing `"$PWD/$site"` when `site` is `.`.

Input: `tmp/main plan ix/.`, on README.md's site. `apply` and `drain` do the same.

Right answer: the same as for `ix`, since it's the same folder. `.`, `ix/./` and `ix/plans/..` all work.

What it did: it exited with 2, and named no path: `vlans: (an invalid path, such as one with a name that's empty, . or .., or contains a slash): the path or the operation is invalid`.

### For the owner to decide

I saw each of these on README.md's site, with a port bo3 for Bo on east where it's named. They follow README.md or NOTES.md, or neither rules them out. The numbers go on from the list above.

10. **After a drain, a plain move can change a tag that the link could have kept.** Link `a` is drained to `wn ne` on tag 2, `we` reopens, and another link takes 2 there. Moving `a` from bo1 to bo3, on the same switch, then gives `moved,3,we`. Ann has to reconfigure though her end didn't move, and the report doesn't say that the tag changed. This is item 4 without `--accept`. Should a move keep its tag on a longer path, as a drain does?
11. **A move with a blank `via` drops a path that someone chose.** A link that was reserved with `wn ne`, perhaps as a backup for one on `we`, lands on `we` when it moves from bo1 to bo3. Nothing saves that a path was chosen.
12. **One plan that can't be written stops the later ones.** With a folder at plans/west.csv, I canceled Ann and Bo's link and gave its tag to Cy and Di. east.csv still sent that tag to Bo, even after `plan`. The exit code is 3, but the message says "some plans" and names only west.csv.
13. **An old plan with a byte-order mark stays, with exit code 0.** A spreadsheet adds that mark when it saves as UTF-8. After east was renamed and tag 100 was given out again, such an east.csv still sent it to Bo, which is the harm that removing old plans is meant to prevent.
14. **A new switch's plan overwrites a file that isn't a plan.** Adding a switch called `contacts` replaced plans/contacts.csv with no warning. NOTES.md allows that, but README.md says "Everything else in plans/ stays".
15. **One short row stops the whole batch.** `cancel,a` with no commas after it is exit code 2, and so is a line with only a space, though README.md says that a cancellation needs only the link. The message names the line.
