# A sample book. Its files are placeholders, and not real translations.
edition: am Amharic
edition: om Afaan Oromo
edition: ti Tigrinya

unit: plants
drawing: leaf

unit: water
drawing: drop
