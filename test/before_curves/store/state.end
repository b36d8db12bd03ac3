
3303899717 12365 15 2 4713
