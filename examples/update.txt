lamp: 900 300 900
lamp: 920 290 880
lamp: 890 310 910
new mute: 600 1200 600
new mute: 620 1180 590
new mute: 580 1230 610
