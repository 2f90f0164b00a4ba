{
  "order": {
    "id": "1001",
    "ships_by": "2027-01-09T17:00:00Z",
    "parcels": {
      "A": {
        "status": "shipped",
        "address": { "name": "Ann Lee", "street": "1 Elm St", "city": "Davis", "region": "CA", "postal_code": "95616", "country": "US" },
        "service": "ground",
        "lines": {
          "mug": { "name": "Mug", "quantity": 1, "unit_price": 10.00, "unit_grams": 300, "tax": 0.83 }
        },
        "shipping": 5.00,
        "shipping_tax": 0.00
      },
      "B": {
        "status": "unpacked",
        "address": { "name": "Ann Lee", "street": "1 Elm St", "city": "Davis", "region": "CA", "postal_code": "95616", "country": "US" },
        "service": "ground",
        "lines": {
          "shirt": {
            "name": "Shirt", "size": "M", "quantity": 2, "unit_price": 20.00, "unit_grams": 200,
            "tax": 3.30, "tax_category": "clothing", "max_quantity": 5,
            "other_sizes": { "XL": { "unit_price": 24.00, "unit_grams": 250 } }
          }
        },
        "shipping": 5.00,
        "shipping_tax": 0.00
      }
    },
    "funding": {
      "card": "visa-4242",
      "gift_cards": [{ "id": "gift-1", "charged": 10.00, "balance": 0.00 }],
      "charges": [{ "id": "charge-1", "amount": 5.83 }],
      "holds": [{ "id": "hold-1", "amount": 48.30, "expires": "2027-01-08T09:00:00Z" }]
    }
  },
  "rates": {
    "shipping": [
      { "zone": { "country": "US" }, "service": "ground", "max_grams": 1000, "price": 5.00 },
      { "zone": { "country": "US" }, "service": "ground", "max_grams": 20000, "price": 9.00, "free_from": 100.00 }
    ],
    "tax": [
      { "zone": { "country": "US", "region": "CA" }, "rate": 0.0825 },
      { "zone": { "country": "US", "region": "CA" }, "category": "shipping", "rate": 0 },
      { "zone": { "country": "US", "region": "NY", "postal_prefix": "100" }, "rate": 0.08875 }
    ]
  },
  "request": {
    "id": "edit-1",
    "now": "2027-01-07T12:00:00Z",
    "hold_hours": 168,
    "edits": [
      { "change": "size", "parcel": "B", "line": "shirt", "to": "XL" },
      { "change": "quantity", "parcel": "A", "line": "mug", "to": 2 },
      {
        "change": "address", "parcel": "B",
        "to": { "name": "Ann Lee", "street": "9 Oak Ave", "city": "New York", "region": "NY", "postal_code": "10001", "country": "US" }
      }
    ]
  }
}
