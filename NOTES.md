# Notes

## Open questions
- **Can a switch carry one tag for two links, on different trunks?** The spec makes a tag unique on each trunk, so this assumes that it can, and a plan lists cross-connects: a tag, and the two ports or trunks that it joins. A switch whose VLANs are switch-wide would join those two links, and would need a stricter rule.
- **Can two links share a tag on a member's port?** The spec only speaks of trunks. The member's router couldn't tell the two apart, so a tag is unique on each port too, and a refusal may name a port.
- **Does a port move carry all of the port's links?** The spec speaks of one link, so a move names one link. A port with three links takes three moves.
- **What does the portal export?** The spec gives no format, so the CSV files in README.md are this program's own.

## Rules that must always hold
1. Every reserved tag is from 2 to 4094.
2. No tag belongs to two links on one trunk, or on one port.
3. A link holds its tag along its whole path or nowhere, whatever else is running.
4. Cancelling a link frees its tag on exactly the trunks and ports that it held.
5. A moved link keeps its old path until the new one is fully reserved, and keeps it for good if the move is refused.
6. A refusal tells the truth: no shortest path had a free tag, the candidates ran out on the trunk that it names, and the path that it proposes is free.
7. A crash, or a second run at the same time, never loses a link or saves half of a batch.
