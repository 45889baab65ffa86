# Shared Simulator Traffic

A UDP server that keeps driving simulators agreed on the traffic around them. SPEC.md is the brief.
