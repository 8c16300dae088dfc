# መልሶች
