{
  "tolerance": 150,
  "floors": [
    {
      "id": "G",
      "rooms": [
        {
          "id": "G.01",
          "name": "Enquiries",
          "department": "Revenue",
          "outline": [
            [
              4050,
              0
            ],
            [
              4050,
              3000
            ],
            [
              0,
              3000
            ],
            [
              0,
              0
            ]
          ],
          "holes": [],
          "boundary": {
            "walls": [
              "W1",
              "W2",
              "W4",
              "W6"
            ],
            "doors": [
              "D1",
              "D2"
            ],
            "adjoins": [
              "outside",
              {
                "room": "G.02"
              }
            ]
          },
          "area": {
            "recorded": 12.00,
            "record_difference": 0.00,
            "drawn": 12.00,
            "moves": [
              {
                "edge": "east",
                "at": [
                  4000,
                  1500
                ],
                "outward": 50,
                "area": 0.15,
                "reason": "shared_wall",
                "rooms": [
                  "G.02"
                ]
              }
            ],
            "corners": 0.00,
            "modelled": 12.15
          }
        },
        {
          "id": "G.02",
          "department": "Transport",
          "outline": [
            [
              7110,
              0
            ],
            [
              7110,
              3000
            ],
            [
              4050,
              3000
            ],
            [
              4050,
              0
            ]
          ],
          "holes": [],
          "boundary": {
            "walls": [
              "W2",
              "W3",
              "W5",
              "W7"
            ],
            "doors": [
              "D2"
            ],
            "adjoins": [
              {
                "room": "G.01"
              },
              "outside"
            ]
          },
          "area": {
            "recorded": 9.00,
            "record_difference": -0.0001,
            "drawn": 8.9999,
            "moves": [
              {
                "edge": "north",
                "at": [
                  5605,
                  2990
                ],
                "outward": 10,
                "area": 0.0301,
                "reason": "alignment",
                "rooms": []
              },
              {
                "edge": "west",
                "at": [
                  4100,
                  1495
                ],
                "outward": 50,
                "area": 0.1495,
                "reason": "shared_wall",
                "rooms": [
                  "G.01"
                ]
              }
            ],
            "corners": 0.0005,
            "modelled": 9.18
          }
        }
      ],
      "voids": [],
      "walls": [
        {
          "id": "W1",
          "start": [
            0,
            0
          ],
          "end": [
            0,
            3000
          ],
          "sides": [
            "outside",
            {
              "room": "G.01"
            }
          ]
        },
        {
          "id": "W2",
          "start": [
            4050,
            0
          ],
          "end": [
            4050,
            3000
          ],
          "thickness": 100,
          "sides": [
            {
              "room": "G.01"
            },
            {
              "room": "G.02"
            }
          ]
        },
        {
          "id": "W3",
          "start": [
            7110,
            0
          ],
          "end": [
            7110,
            3000
          ],
          "sides": [
            {
              "room": "G.02"
            },
            "outside"
          ]
        },
        {
          "id": "W4",
          "start": [
            0,
            0
          ],
          "end": [
            4050,
            0
          ],
          "sides": [
            "outside",
            {
              "room": "G.01"
            }
          ]
        },
        {
          "id": "W5",
          "start": [
            4050,
            0
          ],
          "end": [
            7110,
            0
          ],
          "sides": [
            "outside",
            {
              "room": "G.02"
            }
          ]
        },
        {
          "id": "W6",
          "start": [
            0,
            3000
          ],
          "end": [
            4050,
            3000
          ],
          "sides": [
            {
              "room": "G.01"
            },
            "outside"
          ]
        },
        {
          "id": "W7",
          "start": [
            4050,
            3000
          ],
          "end": [
            7110,
            3000
          ],
          "sides": [
            {
              "room": "G.02"
            },
            "outside"
          ]
        }
      ],
      "doors": [
        {
          "id": "D1",
          "wall": "W4",
          "at": [
            2000,
            0
          ],
          "connects": [
            "outside",
            {
              "room": "G.01"
            }
          ]
        },
        {
          "id": "D2",
          "wall": "W2",
          "at": [
            4050,
            1500
          ],
          "connects": [
            {
              "room": "G.01"
            },
            {
              "room": "G.02"
            }
          ]
        }
      ],
      "departments": [
        {
          "name": "Revenue",
          "rooms": 1,
          "before": 12.00,
          "modelled": 12.15
        },
        {
          "name": "Transport",
          "rooms": 1,
          "before": 9.00,
          "modelled": 9.18
        }
      ],
      "findings": []
    }
  ],
  "departments": [
    {
      "name": "Revenue",
      "rooms": 1,
      "before": 12.00,
      "modelled": 12.15
    },
    {
      "name": "Transport",
      "rooms": 1,
      "before": 9.00,
      "modelled": 9.18
    }
  ]
}
