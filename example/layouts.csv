layout,pictures,layouts
collage,beach;family,
summer-page,logo,collage
city-banner,logo;skyline,
