# Notes

## Open questions about the spec
- **May two values overlap?** Here they may have exactly the same addresses, as the bits of one status word do. Any other overlap is rejected when the device is set up, with both ids: reading one alone would split the other, and reading both together would let a bad one block a good one.
- **What does an address hold?** Here it's a 16-bit word, as in Modbus, and addresses go up to 2^32 - 1. A device with several address spaces needs a handle for each.

## Rules that must always hold
1. An address that I declared unsafe is never in a request, whether to read a value, to bridge a gap or to investigate.
2. No request takes part of a value, and a reading is the words that one successful request returned.
3. A timeout never marks an address as forbidden.
4. A value that my device can deliver keeps being read, however its neighbors fail.
5. A reading never looks younger than it is.
6. The map shows only what the device really accepted or refused.
7. A gap is read only when that saves time, and a refusal isn't paid for again in every round.
