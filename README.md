# divergent

A simulated graphics processor that runs thirty-two lanes under one program counter, and shows which
branches and pixels of a fractal leave lanes idle.
