{
  "project": "NMC811 additive screen",
  "materials": [
    {"name": "LiPF6", "molar_mass": 151.905},
    {"name": "EC", "density": 1.32},
    {"name": "EMC", "density": 1.006},
    {"name": "VC"}
  ],
  "catalog": [
    {"sku": "PF-98", "material": "LiPF6", "purity": 98, "bottle": "100 g", "price": 95, "on_hand": "80 g"},
    {"sku": "PF-4N", "material": "LiPF6", "purity": 99.99, "bottle": "25 g", "price": 210, "on_hand": "4 g"},
    {"sku": "EC-500", "material": "EC", "purity": 99.95, "bottle": "500 g", "price": 180, "on_hand": "320 g"},
    {"sku": "EMC-100", "material": "EMC", "purity": 99.9, "bottle": "100 mL", "price": 75, "on_hand": "30 mL"},
    {"sku": "EMC-1L", "material": "EMC", "purity": 99.9, "bottle": "1 L", "price": 390},
    {"sku": "VC-25", "material": "VC", "purity": 99.5, "bottle": "25 g", "price": 140}
  ],
  "recipes": [
    {
      "name": "LP57",
      "min_purity": 99.5,
      "density": 1.2,
      "salts": [{"name": "LiPF6", "concentration": "1 M", "min_purity": 99.9}],
      "solvents": [{"name": "EC", "parts": 3}, {"name": "EMC", "parts": 7}],
      "blend_by": "mass",
      "dry_box_minutes": 45
    },
    {
      "name": "LP57 + 2% VC",
      "min_purity": 99.5,
      "solvents": [{"name": "LP57", "parts": 1}],
      "blend_by": "mass",
      "additives": [{"name": "VC", "concentration": "2 wt%"}],
      "dry_box_minutes": 15
    }
  ],
  "batch": [
    {"recipe": "LP57", "amount": "50 mL", "tests": {"Karl Fischer": 2}},
    {"recipe": "LP57 + 2% VC", "amount": "60 g", "tests": {"Karl Fischer": 2, "conductivity": 1}}
  ],
  "transfer_loss": {"percent": 2, "residue_grams": 0.25},
  "dry_box": {"hourly_rate": 40, "setup_minutes": 30},
  "test_fees": {"Karl Fischer": 18, "conductivity": 12.50}
}
