Date,Merchant,Total,Who
Dec 1,Google Workspace,168.00,Dana
Dec 1,Blue Bottle Coffee,18.50,Marcus
Dec 2,Amazon,214.47,Dana
Dec 2,United Airlines,1184.60,Priya
Dec 3,Nopa,186.40,Marcus
Dec 3,Tartine,46.00,Dana
Dec 6,Whole Foods Market,87.12,Dana
Dec 8,Café de Flore,€47.50,Priya
Dec 8,Lyft,24.60,Marcus
Dec 9,Lyft,24.60,Marcus
Dec 10,Hôtel Lutetia,€824.00,Priya
Dec 11,Heathrow Express,£25.00,Priya
Dec 13,Mission Bay Garage,32.00,Marcus
Dec 14,Staples,143.27,Dana
Dec 10,Vistaprint,96.45,Marcus
Dec 17,Zoom,15.99,Priya
Dec 17,Tartine,112.50,Dana
Dec 19,Herman Miller,695.00,Dana
Dec 22,Sketch,79.19,Priya
