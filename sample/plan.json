{
  "press": {
    "section_size": 8,
    "binding": "stitched",
    "mono_price": 400,
    "color_price": 1000
  },
  "pieces": [
    {
      "title": "שער",
      "kind": "other",
      "length": 1,
      "is_color": true,
      "promises": []
    },
    {
      "title": "בנק הצפון",
      "kind": "ad",
      "length": 1,
      "is_color": false,
      "pin": 2,
      "promises": []
    },
    {
      "title": "תוכן העניינים",
      "kind": "other",
      "length": 1,
      "is_color": false,
      "promises": []
    },
    {
      "title": "מוזיאון העיר",
      "kind": "ad",
      "length": 1,
      "is_color": true,
      "promises": [
        "right_hand",
        "faces_editorial"
      ]
    },
    {
      "title": "על השתיקה בשירת לאה גולדברג",
      "kind": "essay",
      "length": 5,
      "is_color": false,
      "promises": [
        {
          "by_page": 6
        }
      ]
    },
    {
      "title": "הוצאת כרם",
      "kind": "ad",
      "length": 1,
      "is_color": false,
      "pin": 7,
      "promises": []
    },
    {
      "title": "גשם ראשון",
      "kind": "poem",
      "length": 1,
      "is_color": false,
      "promises": [
        "left_hand"
      ]
    },
    {
      "title": "יפו, 1948-1967",
      "kind": "essay",
      "length": 4,
      "is_color": false,
      "promises": [
        "uninterrupted"
      ]
    },
    {
      "title": "אור ים (צילומים)",
      "kind": "other",
      "length": 2,
      "is_color": true,
      "promises": [
        "center_spread"
      ]
    },
    {
      "title": "שלושה שירי ערש",
      "kind": "poem",
      "length": 3,
      "is_color": false,
      "promises": []
    },
    {
      "title": "Jazz at the Port",
      "kind": "ad",
      "length": 1,
      "is_color": false,
      "promises": [
        "right_hand"
      ]
    },
    {
      "title": "מכתב מברלין",
      "kind": "essay",
      "length": 6,
      "is_color": false,
      "promises": []
    },
    {
      "title": "מפת הלילה",
      "kind": "poem",
      "length": 2,
      "is_color": false,
      "promises": []
    },
    {
      "title": "פסטיבל האביב",
      "kind": "ad",
      "length": 1,
      "is_color": true,
      "pin": 32,
      "promises": [
        "back_cover"
      ]
    }
  ]
}
