// What most boxes have in them, with rough sizes that include the packaging.
import ../share/gifts { Thing }

pub const pasalubong: List<Thing> = [
  Thing { name: "Chocolates", kind: :sweets, size: 4, note: "A big mixed bag" },
  Thing { name: "Butter cookies", kind: :sweets, size: 5, note: "In the blue tin" },
  Thing { name: "Luncheon meat", kind: :pantry, size: 6, note: "A dozen cans" },
  Thing { name: "Corned beef", kind: :pantry, size: 6, note: "A dozen cans" },
  Thing { name: "Hazelnut spread", kind: :pantry, size: 3, note: "Two jars" },
  Thing { name: "Hoodie", kind: :clothes, size: 8 },
  Thing { name: "Jeans", kind: :clothes, size: 4 },
  Thing { name: "Rubber shoes", kind: :shoes, size: 10 },
  Thing { name: "Backpack", kind: :bags, size: 12 },
  Thing { name: "Lotion and shampoo", kind: :care, size: 4, note: "Family size" },
  Thing { name: "Perfume", kind: :care, size: 1 },
  Thing { name: "Art set", kind: :school, size: 5 },
  Thing { name: "Basketball", kind: :sports, size: 14 },
  Thing { name: "Teddy bear", kind: :toys, size: 18 },
  Thing { name: "Headphones", kind: :gadgets, size: 4 },
  Thing { name: "Fleece blanket", kind: :home, size: 16 },
]
