{
  "id": "2027-spring",
  "precincts": ["north", "south", "harbor", "ridge"],
  "contests": [
    {"name": "Mayor", "choices": ["Ada Okafor", "Ben Lund"]},
    {"name": "School levy", "choices": ["Yes", "No"]}
  ]
}
