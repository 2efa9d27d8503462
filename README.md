# fill

Packs many small jobs into one timed allocation of supercomputer nodes, and staggers their final
saves so that their progress survives the cutoff.
