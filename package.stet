stet 55

limits demo/main.stet
  may edit doll.bmp
