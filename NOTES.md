# Notes

## Open questions
- **What does the broadcast look like?** SPEC.md gives no format, so this program has its own: a
  CRC-64 on each block and a SHA-256 on the bulletin. An existing service would need its own
  format put in.
- **What if every block passes, and the bulletin doesn't?** Nothing shows which block is wrong, so
  they all become unresolved and go back on the repeat list. That costs a whole broadcast.

## Rules that must always hold
1. A block is accepted only when its checksum passes.
2. Nobody is given a bulletin unless its overall checksum passes.
3. A reception that's forwarded twice gets one vote.
4. The repeat list has exactly the blocks that are still unresolved.
5. A copy that was heard correctly resolves its block, however many bad copies came before it.
6. Nobody can vote in another station's name.
7. What the server has confirmed isn't lost in a crash.
