{
  "minutes": 60,
  "sections": [
    {"name": "Physics", "questions": 10},
    {"name": "Chemistry", "questions": 10},
    {"name": "Maths", "questions": 10}
  ],
  "rooms": [
    {"name": "Hall", "desks": [
      {"name": "A11", "row": 1, "column": 1, "circuit": "hall-row-1", "access": ["wheelchair"]},
      {"name": "A12", "row": 1, "column": 2, "circuit": "hall-row-1"},
      {"name": "A14", "row": 1, "column": 4, "circuit": "hall-row-1", "access": ["large screen"]},
      {"name": "A15", "row": 1, "column": 5, "circuit": "hall-row-1"},
      {"name": "A21", "row": 2, "column": 1, "circuit": "hall-row-2"},
      {"name": "A22", "row": 2, "column": 2, "circuit": "hall-row-2"},
      {"name": "A24", "row": 2, "column": 4, "circuit": "hall-row-2"},
      {"name": "A25", "row": 2, "column": 5, "circuit": "hall-row-2"},
      {"name": "A31", "row": 3, "column": 1, "circuit": "hall-row-3"},
      {"name": "A32", "row": 3, "column": 2, "circuit": "hall-row-3"},
      {"name": "A34", "row": 3, "column": 4, "circuit": "hall-row-3"},
      {"name": "A35", "row": 3, "column": 5, "circuit": "hall-row-3"},
      {"name": "A41", "row": 4, "column": 1, "circuit": "hall-row-4"},
      {"name": "A42", "row": 4, "column": 2, "circuit": "hall-row-4"},
      {"name": "A44", "row": 4, "column": 4, "circuit": "hall-row-4"},
      {"name": "A45", "row": 4, "column": 5, "circuit": "hall-row-4", "access": ["large screen"]}
    ]},
    {"name": "Lab", "server_circuit": "lab-row-1", "desks": [
      {"name": "B11", "row": 1, "column": 1, "circuit": "lab-row-1"},
      {"name": "B12", "row": 1, "column": 2, "circuit": "lab-row-1"},
      {"name": "B13", "row": 1, "column": 3, "circuit": "lab-row-1"},
      {"name": "B21", "row": 2, "column": 1, "circuit": "lab-row-2"},
      {"name": "B22", "row": 2, "column": 2, "circuit": "lab-row-2"},
      {"name": "B23", "row": 2, "column": 3, "circuit": "lab-row-2", "access": ["wheelchair"]}
    ]}
  ],
  "candidates": [
    {"name": "Aarav Meena", "variant": "P", "desk": "A11", "needs": ["wheelchair"], "extra_minutes": 10},
    {"name": "Diya Sharma", "variant": "Q", "desk": "A12"},
    {"name": "Farhan Qureshi", "variant": "P", "desk": "A14", "needs": ["large screen"]},
    {"name": "Isha Jain", "variant": "Q", "desk": "A15"},
    {"name": "Kabir Singh", "variant": "R", "desk": "A21"},
    {"name": "Lakshmi Nair", "variant": "S", "desk": "A22"},
    {"name": "Manav Gupta", "variant": "R", "desk": "A24"},
    {"name": "Neha Yadav", "variant": "S", "desk": "A25"},
    {"name": "Pranav Joshi", "variant": "P", "desk": "A31"},
    {"name": "Riya Das", "variant": "Q", "desk": "A35"},
    {"name": "Sana Khan", "variant": "R", "desk": "B11"},
    {"name": "Tenzin Dorje", "variant": "S", "desk": "B12"}
  ]
}
