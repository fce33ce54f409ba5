{
  "method": "dhondt",
  "tie_rule": "most_votes",
  "national_threshold": {"share": 10, "of": 100},
  "parties": [
    {"id": "heron", "name": "Heron Alliance"},
    {"id": "otter", "name": "Otter Union"},
    {"id": "wren", "name": "Wren List"}
  ],
  "regions": [
    {
      "id": "north",
      "seats": 3,
      "threshold": {"share": 0, "of": 100},
      "precincts": ["n1", "n2", "n3"],
      "lists": [
        {"party": "heron", "candidates": [
          {"id": "ada", "name": "Ada Quill"},
          {"id": "ben", "name": "Ben Marsh"},
          {"id": "cleo", "name": "Cleo Reed"}
        ]},
        {"party": "otter", "candidates": [
          {"id": "dev", "name": "Dev Brook"},
          {"id": "eli", "name": "Éli Weir"}
        ]},
        {"party": "wren", "candidates": [{"id": "fay", "name": "Fay Thorn"}]}
      ]
    },
    {
      "id": "south",
      "seats": 2,
      "threshold": {"share": 40, "of": 100},
      "precincts": ["s1", "s2"],
      "lists": [
        {"party": "otter", "candidates": [
          {"id": "gus", "name": "Gus Holt"},
          {"id": "hana", "name": "Hana Ford"}
        ]},
        {"party": "wren", "candidates": [{"id": "ivo", "name": "Ivo Hedge"}]}
      ]
    }
  ]
}
