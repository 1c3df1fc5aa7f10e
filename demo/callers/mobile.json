{
  "caller": "mobile",
  "examples": [
    {
      "name": "shows an order",
      "given": "order 7 is paid",
      "request": {"order": 7},
      "reply": {"id": {"$kind": "string"}, "arrives": {"$nullable": {"$kind": "string"}}}
    },
    {
      "name": "shows a refund",
      "given": "order 7 is refunded",
      "request": {"order": 7},
      "reply": {"status": "refunded"}
    }
  ]
}
