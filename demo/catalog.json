{
  "revision_address": "/history/{revision}{page}",
  "translations": [
    {
      "language": "cy",
      "page": "/cy/budd-dal-plant",
      "original": "/child-benefit.html",
      "revision": "41",
      "notices": {"/notices.html": "7"}
    },
    {
      "language": "pl",
      "page": "/pl/zasilek-opiekunczy",
      "original": "/carers-allowance.html",
      "revision": "12",
      "notices": {"/notices.html": "7"}
    },
    {
      "language": "pl",
      "page": "/pl/zasilek-na-dziecko",
      "original": "/child-benefit.html",
      "revision": "40",
      "notices": {"/notices.html": "7"}
    }
  ]
}
