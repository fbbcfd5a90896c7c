{"floors": [
  {
    "id": "Annex G",
    "rooms": [
      {"id": "G.00", "name": "Corridor",
       "outline": [[0, 4120], [14000, 4120], [14000, 12000], [0, 12000]],
       "holes": [[[1800, 5900], [12200, 5900], [12200, 10200], [1800, 10200]]]},
      {"id": "G.01", "name": "Enquiries", "department": "Revenue", "recorded_area": 20,
       "outline": [[0, 0], [5000, 0], [5000, 4000], [0, 4000]]},
      {"id": "G.02", "name": "Licensing", "department": "Transport", "recorded_area": 19.1,
       "outline": [[5105, 10], [10000, 10], [10000, 3400], [9400, 3400], [9400, 3990], [5105, 3990]]},
      {"id": "G.03", "name": "Interviews", "department": "Transport", "recorded_area": 18,
       "outline": [[10100, 0], [14010, 0], [14010, 4000], [10100, 4000]]},
      {"id": "G.04", "name": "Archive", "department": "Revenue",
       "outline": [[2000, 6100], [5000, 6100], [5000, 10000], [2000, 10000]]}
    ],
    "doors": [
      {"id": "D1", "at": [0, 5000]},
      {"id": "D2", "at": [2500, 4000]},
      {"id": "D3", "at": [7000, 4100]},
      {"id": "D4", "at": [12000, 4060]},
      {"id": "D5", "at": [3500, 6700]}
    ],
    "voids": [{"kind": "courtyard", "at": [8000, 8000]}]
  },
  {
    "id": "Annex 1",
    "rooms": [
      {"id": "1.01", "department": "Revenue", "outline": [[0, 0], [5020, 0], [5020, 4000], [0, 4000]]},
      {"id": "1.02", "department": "Revenue", "outline": [[5000, 0], [10000, 0], [10000, 4000], [5000, 4000]]},
      {"id": "1.03", "department": "Health", "outline": [[9000, 0], [14000, 0], [14000, 4000], [9000, 4000]]}
    ],
    "doors": [{"id": "D1", "at": [5010, 2000]}, {"id": "D2", "at": [14000, 2000]}]
  }
]}
