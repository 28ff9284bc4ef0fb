{
  "project": "Zinc cells",
  "materials": [{"name": "ZnSO4", "molar_mass": 161.47}, {"name": "water"}],
  "catalog": [
    {"sku": "ZS-500", "material": "ZnSO4", "purity": 99.5, "bottle": "500 g", "price": 64, "on_hand": "200 g"},
    {"sku": "W-1", "material": "water", "purity": 100, "bottle": "1 kg", "price": 12, "on_hand": "2 kg"}
  ],
  "recipes": [
    {
      "name": "2 m ZnSO4",
      "min_purity": 99,
      "salts": [{"name": "ZnSO4", "concentration": "2 mol/kg"}],
      "solvents": [{"name": "water", "parts": 1, "min_purity": 1.000001}],
      "blend_by": "mass"
    },
    {
      "name": "air-free ZnSO4",
      "min_purity": 99,
      "solvents": [{"name": "2 m ZnSO4", "parts": 1}],
      "blend_by": "mass",
      "dry_box_minutes": 20
    }
  ],
  "batch": [{"recipe": "2 m ZnSO4", "amount": "132.294 g"}],
  "dry_box": {"hourly_rate": 40, "setup_minutes": 30}
}
