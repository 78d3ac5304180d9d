add first --before a
add inside --after b
add last --after d
adjust b --offset 0.3
ripple b last --offset 0.1
revert d 1
