# Paste Without Losing Letters

A console relay that feeds long pastes to a fragile router at a learned pace, and checks each line's echo before it presses Enter.
