{
  "caller": "shipping",
  "examples": [
    {
      "name": "packs an order",
      "given": "order 7 is paid",
      "request": {"order": 7},
      "reply": {
        "id": {"$kind": "integer"},
        "customer": {"name": {"$kind": "string"}, "phone": {"$optional": {"$kind": "string"}}},
        "lines": {"$each": {"sku": {"$kind": "string"}}, "$min": 1}
      }
    }
  ]
}
