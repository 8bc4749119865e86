# Notes

## Open questions
None.

## Rules that must always hold
1. Every reserved tag is from 2 to 4094.
2. No tag belongs to two links on one trunk, or on one port.
3. A link holds its tag along its whole path or nowhere, whatever else is running.
4. Cancelling a link frees its tag on exactly the trunks and ports that it held.
5. A moved link keeps its old path until the new one is fully reserved, and keeps it for good if the move is refused.
6. A refusal tells the truth: no shortest open path had a free tag, the candidates ran out on the trunk that it names, and the path that it proposes is free.
7. A crash, or a second run at the same time, never loses a link or saves half of a batch.
8. No edit of ports.csv alone makes a link whose members are saved reach anyone else.
9. After exit code 0 or 1, except from a dry run, every plan in plans/ is a present switch's, and shows the saved links.
10. A run never removes a file that isn't a plan.
11. No run puts a link on a closed trunk, or proposes one.
12. A drain empties every closed trunk or moves nothing, even if it crashes, and changes no tag without `--retag`.
13. A drained link keeps its name, ports and tag range, and no other link changes.
14. A dry run changes no file, and gives the report and exit code that the real run would, if its writes succeeded.
15. `--accept` never changes what a row gets if that row is granted without it, and no proposal is granted without `--accept`.
16. The report shows a row as accepted only if its link is saved with that tag and path.
17. `--accept` never grants a proposal to a row with a `via`, or to one whose link is named by any later row, even a bad one.
18. A run saves nothing if, when it's ready to, the site's three files aren't what it read.

## Other rules
- The shortest path has the fewest trunks, all of them open. Among the shortest paths, a moving link's own tag wins, then the lowest free tag, and then the trunks that come first in trunks.csv.
- `apply` never takes a longer path unless `via` or `--accept` asks for it, and a path never passes a switch twice.
- A refusal's candidates are the tags asked for that both ports have free. If the ports have none, it names a port, and the candidates are all the tags asked for.
- It names the first trunk that has every candidate taken, on the row's `via`, or else on the first of the shortest paths. If no one trunk has them all, it names the one that has the last of them, and says "every remaining candidate tag".
- A proposal is the shortest route that's free once the whole batch has run, so after a later cancellation it may be no longer than the refused one. It holds nothing, so two proposals may want the same tag.
- Only a move's proposal may use a tag that's held, and only that of the link which the move would replace if it were sent again.
- `--accept` grants proposals in row order, once all of them have been made. A proposal that's still free stands, even if an accepted move has since freed a shorter route. A row that had none gets none.
- If an accepted row takes another row's proposal, that row gets the shortest route that's still free instead. Those that can be accepted are granted theirs in a second round, in row order, or stay refused with no proposal if there's none in their turn. Any other row is proposed it after that round. A refusal's trunk and reason don't change.
- A bad row is refused, and the other rows go ahead. Broken CSV, or a column that's missing or there twice, stops the whole batch. Unknown columns are ignored, and so are a cancellation's other cells.
- A `move` row names one link, so a port with three links takes three moves.
- A link joins two different members, and a move can't change them. It can change the ports, the tag range or the path.
- A reservation or a move that the link already meets is "unchanged". Any other reservation of a name in use is refused, as is a move or a cancellation of an unknown link.
- A closed trunk is the last reason to refuse a row, apart from a lack of tags. So a row is first checked for bad cells, ports that no trunks join, being "unchanged", a name that's in use or unknown, and a change of members.
- A move that isn't "unchanged" has to leave every closed trunk, even if it only changes the link's range or a port on the same switch.
- A drain takes the links on closed trunks in byte order of name, round after round until a round moves none. Each takes the shortest open path that has its own tag free, and then the trunks that come first in trunks.csv, from port_a. What a link holds is free for it, and what it leaves is free for the next.
- Only then does `--retag` go through those left, in the same way. One that still can't keep its tag takes the shortest open path with a tag of its range free there and on both ports, then the lowest such tag, and then the first trunks.
- A stuck link's reason is for the state that the drain had reached when it gave up, so the tag may be one that an earlier link of the same drain took.
- A stuck drain still saves the links, as they were but in order of name, and writes the plans.
- Trunks and ports share one set of names. A trunk's name has no spaces. A switch's has to suit a file, and can't differ from another's only in case, or in how an accent is encoded.
- If an edit of trunks.csv or ports.csv breaks a saved link's path, nothing runs until it's undone. Move or cancel the link first.
- A links.csv with only one of member_a and member_b, or with a blank member, is refused. In either form, so is one with a link whose two ports belong to one member.
- A message about links.csv names one fault. If both of a link's ports have changed members, it names port_a.
- A batch may be a pipe, such as /dev/stdin. A run that's waiting for its batch, or for its report to be read, holds up no other run.
- Only a site file's bytes count as a change, and not its time or which folder it's in. The message names each file that changed. A pipe in place of one of the three always counts as changed, since it can't be read again.
- A plan's first line may end in LF, CR LF or the end of the file. A file that starts with two byte-order marks isn't a plan, and nor is a symbolic link.
- If plans/ can't be listed, or a .csv file in it can't be read, an old plan may be left. So that's exit code 3, like a plan that can't be removed. A dry run does the same reads, and gives the same code.
- A dry run waits for its turn. It doesn't foresee a write that would fail, as when a file is in the way of plans/.
- Old plans are removed before the present ones are written, and even if those can't be. The file that has a present switch's name is replaced, whatever it held.
- A site that has plans/ but no links.csv is refused, since its links were lost.
- Members' names are compared exactly, so Ann and ANN are two members.
- The report and the plans are written for programs. A spreadsheet would take a link's name that starts with = for a formula.
