# Notes

## Open questions
- **What about milk that has already left?** A late treatment blocks the tanks that still hold its
  milk or haven't been cleaned since. The spec has no collections or recalls, so a tank that has
  since been emptied and cleaned is clear, and nobody is told about the load that it sent out.
- **Should it take two people to lift a block?** Today one milker can void a milking or a transfer,
  and one veterinarian a treatment. The register keeps who did it, when and why.

## Rules that must always hold
1. A cow stays withheld until her last period ends. A new treatment never shortens her wait.
2. A tank that a withheld cow's milk has reached, directly or through any chain of transfers, is
   blocked until that tank has been emptied and cleaned.
3. What counts is when things happened, and not when they were entered. A late treatment blocks the
   same tanks as a prompt one.
4. A blocked tank names every cow and treatment that caused it, and no others. A tank with no cause
   is clear.
5. Only veterinarians record or correct treatments, and only milkers record or correct milkings,
   transfers and cleanouts. Someone who isn't signed in sees nothing.
6. No entry is ever lost or rewritten. A mistaken one stays on record, with who voided it and why.
