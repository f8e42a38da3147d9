country,name,company,number,street,unit,city,region,postcode
US,Ann North,,1200,North Lakeshore Boulevard,,Chicago,IL,60610
US,,"Smith, Jones & Co.",5,Elm Street,2B,Salem,,97301
DE,Jürgen Groß,,17,Friedrich-Ebert-Straße,,Frankfurt am Main,,60327
JP,山田 太郎,株式会社さくら国際物流サービス,1-2-3,丸の内,,千代田区,東京都,100-0005
US,Bo Li,,9,Main Street,,Rancho Santa Margarita,CA,92688-1234
US,Cy Orr,Lakeside Regional Medical Center,5,Elm Street,,Salem,OR,97301
DE,Eva Roth,Nordwest Rechtsschutzversicherungs-AG,3,Ring,,Berlin,,10115
