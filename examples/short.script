choice goal: sleep, focus
choice time: morning, evening
never goal is sleep and time is morning
tones: soft
word aim by goal
  sleep: rest
  else: think

script
# A comment has a line to itself.
Good {time}. [pause 1s] |
[if time is evening] Tonight, [else] Today, [end] <soft>{aim}.</soft>
