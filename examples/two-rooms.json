{"floors": [{
  "id": "G",
  "rooms": [
    {"id": "G.01", "name": "Enquiries", "department": "Revenue", "recorded_area": 12,
     "outline": [[0, 0], [4000, 0], [4000, 3000], [0, 3000]]},
    {"id": "G.02", "department": "Transport", "recorded_area": 9,
     "outline": [[4100, 0], [7110, 0], [7110, 2990], [4100, 2990]]}
  ],
  "doors": [{"id": "D1", "at": [2000, 0]}, {"id": "D2", "at": [4040, 1500]}]
}]}
