{
  "caller": "billing",
  "examples": [
    {
      "name": "prices an order",
      "given": "order 7 is paid",
      "request": {"order": 7},
      "reply": {
        "id": 7,
        "status": "paid",
        "lines": {"$each": {"cents": {"$kind": "integer"}}, "$min": 1}
      }
    },
    {
      "name": "is told of a missing order",
      "request": {"order": 7},
      "reply": {"error": "no such order"}
    }
  ]
}
