{
  "samples": [
    "Small order",
    "Pallet",
    "Collected"
  ],
  "charges": [
    {
      "name": "Goods",
      "kind": "price",
      "amounts": [
        1000,
        48250.9,
        7300
      ]
    },
    {
      "name": "Freight",
      "kind": "freight",
      "amounts": [
        100,
        2140,
        0
      ]
    },
    {
      "name": "Discount",
      "kind": "discount",
      "amounts": [
        50,
        2412.55,
        365
      ]
    }
  ],
  "states": [
    {
      "name": "Substitution",
      "outline": [
        {
          "depth": 0,
          "entry": {
            "taxes": [
              {
                "name": "ICMS-ST",
                "rate": 18,
                "is_self_inclusive": false,
                "mark": "half_up",
                "margin": 40,
                "less": "ICMS"
              }
            ]
          }
        },
        {
          "depth": 1,
          "entry": {
            "taxes": [
              {
                "name": "IPI",
                "rate": 10,
                "is_self_inclusive": false,
                "mark": "half_up"
              }
            ]
          }
        },
        {
          "depth": 2,
          "entry": {
            "taxes": [
              {
                "name": "ICMS",
                "rate": 18,
                "is_self_inclusive": true,
                "mark": "half_up"
              }
            ]
          }
        },
        {
          "depth": 3,
          "entry": {
            "taxes": [
              {
                "name": "PIS",
                "rate": 1.65,
                "is_self_inclusive": true,
                "mark": "half_up"
              },
              {
                "name": "COFINS",
                "rate": 7.6,
                "is_self_inclusive": true,
                "mark": "half_up"
              }
            ]
          }
        },
        {
          "depth": 4,
          "entry": {
            "charge": "Goods"
          }
        },
        {
          "depth": 4,
          "entry": {
            "charge": "Discount"
          }
        },
        {
          "depth": 1,
          "entry": {
            "charge": "Freight"
          }
        }
      ]
    },
    {
      "name": "Reduced base",
      "outline": [
        {
          "depth": 0,
          "entry": {
            "taxes": [
              {
                "name": "IPI",
                "rate": 10,
                "is_self_inclusive": false,
                "mark": "half_up"
              }
            ]
          }
        },
        {
          "depth": 1,
          "entry": {
            "taxes": [
              {
                "name": "ICMS",
                "rate": 18,
                "is_self_inclusive": true,
                "mark": "half_up",
                "reduction": 51.11
              }
            ]
          }
        },
        {
          "depth": 2,
          "entry": {
            "taxes": [
              {
                "name": "PIS",
                "rate": 1.65,
                "is_self_inclusive": true,
                "mark": "half_up"
              },
              {
                "name": "COFINS",
                "rate": 7.6,
                "is_self_inclusive": true,
                "mark": "half_up"
              }
            ]
          }
        },
        {
          "depth": 3,
          "entry": {
            "charge": "Goods"
          }
        },
        {
          "depth": 3,
          "entry": {
            "charge": "Discount"
          }
        },
        {
          "depth": 0,
          "entry": {
            "charge": "Freight"
          }
        }
      ]
    },
    {
      "name": "Differential",
      "outline": [
        {
          "depth": 0,
          "entry": {
            "taxes": [
              {
                "name": "DIFAL",
                "rate": 20.5,
                "is_self_inclusive": true,
                "mark": "half_up",
                "less": "ICMS"
              }
            ]
          }
        },
        {
          "depth": 1,
          "entry": {
            "taxes": [
              {
                "name": "IPI",
                "rate": 10,
                "is_self_inclusive": false,
                "mark": "half_up"
              }
            ]
          }
        },
        {
          "depth": 2,
          "entry": {
            "taxes": [
              {
                "name": "ICMS",
                "rate": 7,
                "is_self_inclusive": true,
                "mark": "half_up"
              }
            ]
          }
        },
        {
          "depth": 3,
          "entry": {
            "taxes": [
              {
                "name": "PIS",
                "rate": 1.65,
                "is_self_inclusive": true,
                "mark": "half_up"
              },
              {
                "name": "COFINS",
                "rate": 7.6,
                "is_self_inclusive": true,
                "mark": "half_up"
              }
            ]
          }
        },
        {
          "depth": 4,
          "entry": {
            "charge": "Goods"
          }
        },
        {
          "depth": 4,
          "entry": {
            "charge": "Discount"
          }
        },
        {
          "depth": 1,
          "entry": {
            "charge": "Freight"
          }
        }
      ]
    }
  ]
}
