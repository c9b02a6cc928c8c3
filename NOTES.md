# Notes

## Open questions about the spec
- **How old may a set be and still count as fresh?** Under 2 seconds, unless `--max-age` says otherwise.
- **When did a frame arrive?** A saved broadcast has an order but no arrival times. A frame is taken to arrive at the latest time that it or any frame before it carries. So a steady radio delay can't be seen, and one base with its clock far ahead makes all that follows count as late.
- **What if even the best signal doesn't fit?** `pack` refuses the whole input. It drops no satellites and skips no instants.
- **Is a base that was moved, but kept its number, a different base station?** Yes. Its measurements wait for its new position.
- **Which base does the paver follow, if it hears several?** Any of them, unless `--station` names one.

## Rules that must always hold
1. Every decoded value belongs to exactly the satellite and signal that were encoded.
2. An instant is released only when all its frames have arrived, and only once.
3. Measurements are never paired with the announced position of a different base station.
4. No frame is larger, and no instant takes more frames, than the radio allows.
5. A signal is dropped only when the instant doesn't fit, and never while a lower-priority one is sent.
6. Any time at which the paver lacked a complete, fresh set is shown as a gap, and no other time is.
7. A damaged frame is reported and never used, and doesn't cost the good frames around it.
