{"credit":{"terms":[["credit_number","ELB-LC-204817"],["beneficiary","SHENZHEN BRIGHTWELL LIGHTING CO., LTD."],["applicant","NORDLICHT HANDELS GMBH, HAMBURG"],["consignee","TO ORDER OF ELBUFER BANK AG"],["notify_party","NORDLICHT HANDELS GMBH, HAMBURG"],["loading_port","ANY PORT IN CHINA"],["discharge_port","HAMBURG, GERMANY"],["trade_term","CIF HAMBURG INCOTERMS 2020"],["freight","FREIGHT PREPAID"],["origin","CHINA"],["currency","USD"]],"issuing_bank":"ELBUFER BANK AG, HAMBURG","issued_on":"2026-10-30","expiry":"2027-01-30","latest_shipment":"2026-12-31","period":21,"amount":187000.0000,"amount_tolerance":{"plus":5,"minus":5},"quantity_tolerance":{"plus":5,"minus":5},"allows_partial":true,"allows_transshipment":true,"allows_claused_bill":false,"items":[{"id":"panels","description":"LED PANEL LIGHT 600X600MM 40W 4000K","quantity":10000.0000,"unit":"PCS","price":12.4000},{"id":"downlights","description":"LED DOWNLIGHT 9W 3000K","quantity":20000.0000,"unit":"PCS","price":3.1500}],"required":[["bill_of_lading",{"originals":3,"copies":2}],["invoice",{"originals":2,"copies":2}],["packing_list",{"originals":2,"copies":2}],["insurance",{"originals":1,"copies":1}],["origin",{"originals":1,"copies":1}]],"enclosures":[{"id":"draft","name":"Draft at sight","required":{"originals":2}}],"cover_percent":110,"wants_number_on_all":false,"conditions":"","goods_as_sent":"","documents_as_sent":""},"earlier":[{"id":"first","reference":"BW-1107","shipped_on":"2026-11-25","amount":99600.0000,"quantities":{"panels":6000.0000,"downlights":8000.0000}}],"shipment":{"documents":[["bill_of_lading",{"number":"YTNHAM408216","date":"2027-01-02","in_hand":{"originals":3,"copies":2},"terms":[["credit_number","ELB-LC-204817"],["beneficiary","SHENZHEN BRIGHTWELL LIGHTING CO., LTD."],["consignee","TO ORDER OF ELBUFER BANK AG"],["notify_party","NORDLICHT HANDELS GMBH, HAMBURG"],["loading_port","YANTIAN, CHINA"],["discharge_port","HAMBURG, GERMANY"],["freight","FREIGHT PREPAID"],["vessel","NORTHERN PETREL V.084W"],["marks","NORDLICHT / HAMBURG / PO 7731"]],"lines":{"panels":{"description":"LED PANEL LIGHT 600X600MM 40W 4000K","quantity":4800.0000,"unit":"PCS"},"downlights":{"description":"LED DOWNLIGHT 9W 3000K","quantity":7000.0000,"unit":"PCS"}},"packages":1100.0000,"gross_weight":12460.0000}],["invoice",{"number":"BW-1152","date":"2026-12-30","in_hand":{"originals":2,"copies":2},"terms":[["credit_number","ELB-LC-204817"],["beneficiary","SHENZHEN BRIGHTWELL LIGHTING CO., LTD."],["applicant","NORDLICHT HANDELS GMBH, HAMBURG"],["loading_port","SHANGHAI, CHINA"],["discharge_port","HAMBURG, GERMANY"],["trade_term","CIF HAMBURG INCOTERMS 2020"],["origin","CHINA"],["currency","USD"],["vessel","NORTHERN PETREL V.084W"],["marks","NORDLICHT / HAMBURG / PO 7731"]],"lines":{"panels":{"description":"LED PANEL LIGHT 600X600MM 40W 400K","quantity":4800.0000,"unit":"PCS","price":12.4000},"downlights":{"description":"LED DOWNLIGHT 9W 3000K","quantity":7000.0000,"unit":"PCS","price":3.1500}},"packages":1100.0000,"gross_weight":12460.0000}],["packing_list",{"number":"BW-1152-PL","date":"2026-12-30","in_hand":{"originals":2,"copies":2},"terms":[["credit_number","ELB-LC-204817"],["beneficiary","SHENZHEN BRIGHTWELL LIGHTING CO.,LTD"],["applicant","NORDLICHT HANDELS GMBH, HAMBURG"],["loading_port","YANTIAN, CHINA"],["discharge_port","HAMBURG, GERMANY"],["origin","CHINA"],["vessel","NORTHERN PETREL V.084W"],["marks","NORDLICHT / HAMBURG / PO 7731"]],"lines":{"panels":{"description":"LED PANEL LIGHT 600X600MM 40W 4000K","quantity":4800.0000,"unit":"PCS"},"downlights":{"description":"LED DOWNLIGHT 9W 3000K","quantity":7000.0000,"unit":"PCS"}},"packages":1100.0000,"gross_weight":12460.0000}],["insurance",{"number":"MC-773190","date":"2026-12-30","in_hand":{"originals":1,"copies":1},"terms":[["credit_number","ELB-LC-204817"],["beneficiary","SHENZHEN BRIGHTWELL LIGHTING CO., LTD."],["loading_port","YANTIAN, CHINA"],["discharge_port","HAMBURG, GERMANY"],["currency","USD"],["vessel","NORTHERN PETREL V.084W"],["marks","NORDLICHT / HAMBURG / PO 7731"]],"lines":{"panels":{"description":"LED PANEL LIGHT 600X600MM 40W 4000K","quantity":4800.0000,"unit":"PCS"},"downlights":{"description":"LED DOWNLIGHT 9W 3000K","quantity":7000.0000,"unit":"PCS"}},"packages":1100.0000}],["origin",{"number":"CO-4403-5518","date":"2026-12-30","in_hand":{"originals":1,"copies":1},"terms":[["credit_number","ELB-LC-204817"],["beneficiary","SHENZHEN BRIGHTWELL LIGHTING CO., LTD."],["applicant","NORDLICHT HANDELS GMBH, HAMBURG"],["loading_port","YANTIAN, CHINA"],["discharge_port","HAMBURG, GERMANY"],["origin","CHINA"],["vessel","NORTHERN PETREL V.084W"],["marks","NORDLICHT / HAMBURG / PO 7731"]],"lines":{"panels":{"description":"LED PANEL LIGHT 600X600MM 40W 4000K","quantity":4800.0000,"unit":"PCS"},"downlights":{"description":"LED DOWNLIGHT 9W 3000K","quantity":7000.0000,"unit":"PCS"}},"packages":1100.0000,"gross_weight":12460.0000}]],"total":81570.0000,"charges":350.0000,"deduction":350.0000,"shipped_on":"2027-01-02","originals_issued":3,"is_on_board":true,"is_clean":true,"routing":"direct","insured":81570.0000,"enclosures_in_hand":["draft"],"checked_conditions":"","decisions":[{"subject":{"term":"loading_port"},"expected":"ANY PORT IN CHINA","found":"SHANGHAI, CHINA","choice":"keep"},{"subject":{"term":"loading_port"},"expected":"ANY PORT IN CHINA","found":"YANTIAN, CHINA","choice":"keep"}],"requested":[]},"presenting_bank":"Pearl River Bank, Shenzhen Branch","instructions":"","days_for_amendment":7}
