# Live Track Mixer

A TCP server that mixes interleaved audio tracks into one stereo stream. SPEC.md describes it.
