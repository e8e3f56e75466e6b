# Model Output Chunk Assembler

An HTTP service that collects the chunks that a climate model's ranks upload, and assembles them into
whole timesteps. SPEC.md describes it.
