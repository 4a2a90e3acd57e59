status,earlier_id,later_id,x,y,distance,earlier_height,later_height,height_change
matched,a14,b1,102.00,4.00,0.00,28.60,28.90,0.30
matched,a15,b2,115.00,4.00,0.00,44.30,44.60,0.30
matched,a16,b3,124.00,5.00,0.00,25.40,25.70,0.30
matched,a17,b4,133.00,4.00,0.00,43.70,44.00,0.30
matched,a18,b5,141.00,3.00,0.00,31.60,31.90,0.30
matched,a19,b6,152.00,7.00,0.00,25.10,25.40,0.30
matched,a21,b7,173.00,5.00,0.00,34.60,34.90,0.30
matched,a22,b8,181.00,4.00,0.00,34.60,34.90,0.30
matched,a23,b9,194.00,4.00,0.00,26.10,26.40,0.30
matched,a24,b10,199.00,5.00,0.00,41.90,42.20,0.30
matched,a25,b11,204.00,7.00,0.00,40.80,41.10,0.30
matched,a26,b12,212.00,6.00,0.00,36.60,36.90,0.30
fallen,a20,,165.00,5.00,,26.30,,
outside,a1,,3.00,7.00,,30.10,,
outside,a2,,11.00,7.00,,25.60,,
outside,a3,,20.00,4.00,,38.00,,
outside,a4,,26.00,3.00,,32.40,,
outside,a5,,32.00,6.00,,35.90,,
outside,a6,,43.00,4.00,,25.30,,
outside,a7,,49.00,6.00,,30.60,,
outside,a8,,58.00,4.00,,40.20,,
outside,a9,,63.00,4.00,,37.40,,
outside,a10,,72.00,4.00,,27.60,,
outside,a11,,77.00,4.00,,40.50,,
outside,a12,,83.00,4.00,,30.80,,
outside,a13,,89.00,7.00,,42.50,,
outside,,b13,217.00,6.00,,,26.20,
outside,,b14,223.00,7.00,,,44.40,
outside,,b15,229.00,3.00,,,40.40,
outside,,b16,238.00,5.00,,,35.50,
outside,,b17,249.00,5.00,,,40.80,
outside,,b18,254.00,7.00,,,40.30,
outside,,b19,262.00,5.00,,,26.00,
outside,,b20,267.00,4.00,,,32.10,
outside,,b21,278.00,5.00,,,43.70,
outside,,b22,286.00,5.00,,,43.80,
outside,,b23,297.00,3.00,,,31.50,
outside,,b24,305.00,5.00,,,28.80,
outside,,b25,310.00,4.00,,,39.70,
