# Notes

## Rules that must always hold
1. Every reserved tag is from 2 to 4094, and no tag belongs to two links on one trunk or port.
2. A link holds its tag along its whole path or nowhere, whatever else is running. Canceling it frees the tag on exactly the trunks and ports that it held.
3. A moved link keeps its old path until the new one is fully reserved, and keeps it for good if the move is refused.
4. A refusal tells the truth: no shortest open path had a free tag, the candidates ran out on the trunk that it names, and the path that it proposes is free.
5. A crash, or a second run at the same time, never loses a link or saves half of a batch or a drain. A run saves nothing if, when it's ready to, the site's three files aren't what it read.
6. No edit of ports.csv alone makes a link whose members are saved reach anyone else.
7. After exit code 0 or 1, except from a dry run, every plan in plans/ is a present switch's, and shows the saved links. A run never removes a file that isn't a plan.
8. No run puts a link on a closed trunk, or proposes one.
9. A drain empties every closed trunk or moves nothing. It changes only the links that were on one, keeps their names, ports and tag ranges, and changes no tag without `--retag`.
10. A dry run changes no file, and gives the report and exit code that the real run would, if its writes succeeded.
11. Only `--accept` grants a proposal, and never to a row with a `via`, or to one whose link is named by any later row, even a bad one. It never changes what a row gets if that row is granted without it.
12. The report shows a row as accepted only if its link is saved with that tag and path.

## Other rules

### Paths and tags
- A path never passes a switch twice, and the shortest has the fewest trunks. Among the shortest open paths, a moving link's own tag wins, then the lowest free tag, and then the trunks that come first in trunks.csv, from port_a.
- What a link holds is free for it when it's moved or drained, and what it leaves is free for the next.

### A batch's rows
- A bad row is refused, and the other rows go ahead. Broken CSV, or a column that's missing or there twice, stops the whole batch.
- A link joins two different members, whose names are compared exactly, so Ann and ANN are two. A move can change the ports, the tag range or the path, but not the members.
- A `move` row names one link, so a port with three links takes three moves.
- A reservation or a move that the link already meets is "unchanged". Any other reservation of a name in use is refused, as is a move or a cancellation of an unknown link.
- A move that isn't "unchanged" has to leave every closed trunk, even if it only changes the link's range or a port on the same switch.
- A row is first checked for bad cells, ports that no trunks join, being "unchanged", a name that's in use or unknown, and a change of members. Only then is it refused for a closed trunk, and last for a lack of tags.

### Refusals and proposals
- A refusal's candidates are the tags asked for that both ports have free. If the ports have none, it names a port, and the candidates are all the tags asked for.
- It names the first trunk that has every candidate taken, on the row's `via`, or else on the first of the shortest paths. If no one trunk has them all, it names the one that has the last of them, and says "every remaining candidate tag".
- A proposal is the shortest route that's free once the whole batch has run, so after a later cancellation it may be no longer than the refused one.
- Only a move's proposal may use a tag that's held, and only that of the link which the move would replace if it were sent again.
- Under `--accept`, a proposal that's still free stands, and a row that had none gets none, whatever an accepted move has since freed.
- The rows that lose their proposals to accepted rows get new ones. Those that can be accepted go first, in row order, and have no proposal if there's no route in their turn. A row that stays refused keeps its trunk and reason.

### Drains
- A drain goes through the links on closed trunks round after round, until a round moves none. Only then does `--retag` go through those that are left, in the same way. A link that still can't keep its tag takes the shortest open path with a free tag of its range. Ties are broken as above.
- A stuck link's reason is for the state that the drain had reached when it gave up, so the tag may be one that an earlier link of the same drain took.
- A stuck drain saves the links, as they were but in order of name, and writes the plans.

### The site's files
- Trunks and ports share one set of names. A trunk's name has no spaces. A switch's has to suit a file, and can't differ from another's only in case, or in how an accent is encoded.
- If an edit of trunks.csv or ports.csv breaks a saved link's path, nothing runs until it's undone. Move or cancel the link first.
- A links.csv is refused if it has only one of member_a and member_b, a blank member, or a link whose two ports belong to one member. The message names one fault, and port_a if both of a link's ports have changed members.
- A site that has plans/ but no links.csv is refused, since its links were lost.
- Only a site file's bytes count as a change during a run, and not its time or which folder it's in. A pipe in place of one of the three always counts as changed, since it can't be read again.
- A batch may be a pipe, such as /dev/stdin. A run that's waiting for its batch, or for its report to be read, holds up no other run. A dry run waits for its turn like any other.

### Plans and reports
- An old plan's first line may end in LF, CR LF or the end of the file. A file that starts with two byte-order marks isn't a plan, and nor is a symbolic link.
- Old plans are removed before the present ones are written, and even if those can't be.
- If plans/ can't be listed, or a .csv file in it can't be read, an old plan may be left, so that's exit code 3. A dry run does the same reads, and gives the same code.
- The report and the plans are written for programs. A spreadsheet would take a link's name that starts with = for a formula.
