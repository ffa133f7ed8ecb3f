# recipe-pages

Writes each recipe as a web page in several batch sizes and measuring systems.
