# What the studio has recorded so far.
morning.wav: <warm>Good morning.</warm>
back.wav: Welcome back.
eyes.wav: and close your eyes.

# This isn't reused, since the script wants it warm.
evening.wav: Good evening.
