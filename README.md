# Countdown time server

A UDP time server for a launch countdown. SPEC.md says what it's for.
