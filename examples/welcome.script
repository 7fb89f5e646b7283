# The welcome that opens each session.

choice goal: sleep, focus, calm
choice experience: new, returning
choice time: morning, afternoon, evening

# Sleep sessions are only offered in the evening.
never goal is sleep and time is not evening

tones: warm, soft

word aim by goal
  sleep: rest
  focus: clear your mind
  calm: slow down

script
<warm>Good {time}.</warm> | [pause 1s]

[if experience is new]
  I'm glad you're here. |
[else]
  Welcome back. |
[end]

[if time is evening] Tonight [else] Today [end] we'll help you {aim}. | [pause 1.5s]

[if goal is sleep]
  <soft>Lie down,</soft> | <soft>and close your eyes.</soft>
[else]
  Sit comfortably, | and close your eyes.
[end]
| [pause 2s]

<soft>Breathe in, [pause 3s] and out.</soft>
