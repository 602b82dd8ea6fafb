[
  {
    "consoles": ["edge", "core"],
    "prompts": ["{word}#", "{word}>"],
    "logs": [
      "*{letters}{spaces}{digits} {digits}:{digits}:{word} %{word}-{digits}-{word}: {any}",
      "%{word}-{digits}-{word}: {any}"
    ],
    "errors": [
      "% Invalid {any}",
      "% Incomplete {any}",
      "% Ambiguous {any}",
      "% Unknown {any}",
      "% Unrecognized {any}",
      "% Bad {any}",
      "%Error{any}",
      "Bad mask {any}",
      "Command rejected{any}"
    ],
    "pagers": [" --More-- "],
    "text_openers": ["Enter TEXT message.{any}"],
    "erase": "ctrl_u",
    "can_redraw": true
  }
]
