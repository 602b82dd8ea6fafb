[
  {
    "consoles": ["edge", "core"],
    "prompts": ["{word}#", "{word}>"],
    "logs": [
      "*{month}{spaces}{digits} {digits}:{digits}:{word} %{word}-{digits}-{word}: {any}",
      "*{month}{spaces}{digits} {digits}:{digits}:{word} {word}: %{word}-{digits}-{word}: {any}",
      "*{month}{spaces}{digits} {digits} {digits}:{digits}:{word} %{word}-{digits}-{word}: {any}",
      "*{month}{spaces}{digits} {digits} {digits}:{digits}:{word} {word}: %{word}-{digits}-{word}: {any}",
      ".{month}{spaces}{digits} {digits}:{digits}:{word} %{word}-{digits}-{word}: {any}",
      ".{month}{spaces}{digits} {digits}:{digits}:{word} {word}: %{word}-{digits}-{word}: {any}",
      ".{month}{spaces}{digits} {digits} {digits}:{digits}:{word} %{word}-{digits}-{word}: {any}",
      ".{month}{spaces}{digits} {digits} {digits}:{digits}:{word} {word}: %{word}-{digits}-{word}: {any}",
      "{month}{spaces}{digits} {digits}:{digits}:{word} %{word}-{digits}-{word}: {any}",
      "{month}{spaces}{digits} {digits}:{digits}:{word} {word}: %{word}-{digits}-{word}: {any}",
      "{month}{spaces}{digits} {digits} {digits}:{digits}:{word} %{word}-{digits}-{word}: {any}",
      "{month}{spaces}{digits} {digits} {digits}:{digits}:{word} {word}: %{word}-{digits}-{word}: {any}",
      "{digits}:{digits}:{digits}: %{word}-{digits}-{word}: {any}",
      "{digits}{letters}{digits}{letters}: %{word}-{digits}-{word}: {any}",
      "%{word}-{digits}-{word}: {any}",
      "{digits}: {word}{spaces}{digits} {digits}:{digits}:{word} %{word}-{digits}-{word}: {any}",
      "{digits}: {word}{spaces}{digits} {digits}:{digits}:{word} {word}: %{word}-{digits}-{word}: {any}",
      "{digits}: {word}{spaces}{digits} {digits} {digits}:{digits}:{word} %{word}-{digits}-{word}: {any}",
      "{digits}: {word}{spaces}{digits} {digits} {digits}:{digits}:{word} {word}: %{word}-{digits}-{word}: {any}",
      "{digits}: {digits}:{digits}:{digits}: %{word}-{digits}-{word}: {any}",
      "{digits}: {digits}{letters}{digits}{letters}: %{word}-{digits}-{word}: {any}",
      "{digits}: %{word}-{digits}-{word}: {any}"
    ],
    "errors": [
      "% Invalid {any}",
      "% Incomplete {any}",
      "% Ambiguous {any}",
      "% Unknown {any}",
      "% Unrecognized {any}",
      "% Bad {any}",
      "%Error{any}",
      "Bad mask {any}",
      "Command rejected{any}"
    ],
    "pagers": [" --More-- "],
    "questions": ["{any}]? ", "{any}]: "],
    "confirms": ["{any}[confirm]"],
    "text_openers": ["Enter TEXT message.{any}"],
    "quoted": "?",
    "erase": "ctrl_u",
    "can_redraw": true
  }
]
