{
  "caller": "mailer",
  "examples": [
    {
      "name": "greets a customer",
      "given": "order 7 is paid",
      "request": {"customer": "Ann"},
      "reply": {"name": {"$kind": "string"}}
    },
    {
      "name": "is told of a request that has no route",
      "request": {"newsletter": 1},
      "reply": {"error": "no such route"}
    }
  ]
}
