{
  "id": "2027-spring",
  "precincts": ["north", "south", "harbor", "ridge"],
  "splits": {"south": ["a", "b"]},
  "contests": [
    {"name": "Mayor", "choices": ["Ada Okafor", "Ben Lund"]},
    {"name": "School levy", "choices": ["Yes", "No"]},
    {"name": "Ward 1", "choices": ["Cy Park", "Di Reyes"], "precincts": ["north", "south/a"]}
  ]
}
