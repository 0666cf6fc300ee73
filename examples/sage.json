{
  "name": "Sage 12",
  "container_mg": 150000,
  "ingredients": [
    {"pigment": "white", "mg": 80000, "tolerance_mg": 200},
    {"pigment": "green", "mg": 16000, "tolerance_mg": 50},
    {"pigment": "black", "mg": 4000, "tolerance_mg": 20}
  ]
}
